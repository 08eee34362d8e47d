// Tests of `buildwait chain`.
import server/scenarios { CommandResult, run_command }
import ./made_up { header }
import ./main { good_log, skew_warning, with_tool }

const good_report = """
  The build took 1m 1.25s. This chain set its finish time (in ms):

  ready at  queued  (idle)  running  worker  step
         0       0     (0)    4,000  w1      configure
     4,000  17,500   (700)   30,500  w2      compile c.c
    52,000     250   (250)    9,000  w1      link
     total  17,750   (950)   43,500

  17,750 queued + 43,500 running = 61,250 ms
  (idle) is the part of the queueing when the step's worker was running nothing.

  """

// Checks all that `chain` prints for a log, and its exit code.
fn expect_chain(rows: [Str], warnings: [Str], report: Str) {
  stdout =
    "{report}\n(idle) is the part of the queueing when the step's worker was running nothing.\n"
  stderr = warnings.map(warning => "buildwait: bad data: {warning}\n").join("")
  expect run_command("chain -", input: header + "{rows.join("\n")}\n")
    == CommandResult { exit_code: if warnings.is_empty() { 0 } else { 1 }, stdout, stderr }
}

test "chain lists the chain of a file or of standard input" with scenarios {
  with_tool(() => {
    expect run_command("chain good.csv") == CommandResult { stdout: good_report }
    expect run_command("chain -", input: good_log) == CommandResult { stdout: good_report }
  })
}

test "chain reads timestamps from several time zones" with scenarios {
  rows = [
    "fetch,london,2027-01-07T23:59:00.2509Z,2027-01-07T23:59:30Z,",
    "compile,berlin,2027-01-08T00:59:31+01:00,2027-01-08T01:20:00+01:00,fetch",
    "link,boston,2027-01-07T19:20:00.5-05:00,2027-01-07T19:39:00.2501-05:00,compile",
  ]
  report = """
    The build took 40m. This chain set its finish time (in ms):

     ready at  queued   (idle)    running  worker  step
            0       0      (0)     29,750  london  fetch
       29,750   1,000  (1,000)  1,229,000  berlin  compile
    1,259,750     500    (500)  1,139,750  boston  link
        total   1,500  (1,500)  2,398,500

    1,500 queued + 2,398,500 running = 2,400,000 ms
    """
  with_tool(() => expect_chain(rows, warnings: [], report))
}

test "chain reads a log as a spreadsheet might save it" with scenarios {
  input = "\u{feff}Needs, End,Start,Cache,Worker,Step\r\n"
    + "\"gen; cc a,b ;gen;\",9000,7100,miss,w1,link\r\n"
    + "gen,7000,1200,miss, w2 ,\"cc a,b\"\r\n"
    + ",1000,-500,hit,w1,gen\r\n"
  stdout = """
    The build took 9.5s. This chain set its finish time (in ms):

    ready at  queued  (idle)  running  worker  step
           0       0     (0)    1,500  w1      gen
       1,500     200   (200)    5,800  w2      cc a,b
       7,500     100   (100)    1,900  w1      link
       total     300   (300)    9,200

    300 queued + 9,200 running = 9,500 ms
    (idle) is the part of the queueing when the step's worker was running nothing.

    """
  with_tool(() => {
    expect run_command("chain -", input) == CommandResult { stdout }
  })
}

test "a build that took no time still has a chain" with scenarios {
  rows = ["stamp,w1,7,7,", "all,w2,7,7,stamp"]
  report = """
    The build took 0s. This chain set its finish time (in ms):

    ready at  queued  (idle)  running  worker  step
           0       0     (0)        0  w1      stamp
           0       0     (0)        0  w2      all
       total       0     (0)        0

    0 queued + 0 running = 0 ms
    """
  with_tool(() => expect_chain(rows, warnings: [], report))
}

// Bad data

test "bad data is flagged, and the chain still adds up" with scenarios {
  stdout = """
    The build took 60ms. This chain set its finish time (in ms):

    ready at  queued  (idle)  running  worker  step
           0       0     (0)       47  w1      a (ran 3 ms more, after a later step started)
          47       0     (0)       13  w2      b (bad data: started early)
       total       0     (0)       60

    0 queued + 60 running = 60 ms
    (idle) is the part of the queueing when the step's worker was running nothing.

    """
  with_tool(() => {
    expect run_command("chain skewed.csv")
      == CommandResult { exit_code: 1, stdout, stderr: skew_warning }
  })
}

test "a few milliseconds of skew don't turn a long step into queueing" with scenarios {
  rows = ["compile,w1,0,600000,", "stamp,w1,600002,600004,compile", "link,w2,600001,900000,stamp"]
  warning = `"link" started 3ms before its prerequisite "stamp" ended`
  report = """
    The build took 15m. This chain set its finish time (in ms):

    ready at  queued  (idle)  running  worker  step
           0       0     (0)  600,000  w1      compile
     600,000       1     (1)        0  w1      stamp (ran 2 ms more, after a later step started)
     600,001       0     (0)  299,999  w2      link (bad data: started early)
       total       1     (1)  899,999

    1 queued + 899,999 running = 900,000 ms
    """
  with_tool(() => expect_chain(rows, [warning], report))
}

test "the chain goes through a late prerequisite, and not back to an earlier one" with scenarios {
  rows = [
    "configure,w2,0,4000,", "compile,w1,4010,300000,configure", "copy,w1,300005,300012,compile",
    "test,w2,300003,420000,configure;copy",
  ]
  warning = `"test" started 9ms before its prerequisite "copy" ended`
  report = """
    The build took 7m. This chain set its finish time (in ms):

    ready at  queued  (idle)  running  worker  step
           0       0     (0)    4,000  w2      configure
       4,000      10    (10)  295,990  w1      compile
     300,000       3     (3)        0  w1      copy (ran 7 ms more, after a later step started)
     300,003       0     (0)  119,997  w2      test (bad data: started early)
       total      13    (13)  419,987

    13 queued + 419,987 running = 420,000 ms
    """
  with_tool(() => expect_chain(rows, [warning], report))
}

test "one early start can cut several steps short" with scenarios {
  rows = [
    "compile,w1,0,60000,", "stamp,w1,60001,60003,compile", "copy,w1,60004,60009,stamp",
    "link,w2,59990,90000,copy",
  ]
  warning = `"link" started 19ms before its prerequisite "copy" ended`
  report = """
    The build took 1m 30s. This chain set its finish time (in ms):

    ready at  queued  (idle)  running  worker  step
           0       0     (0)   59,990  w1      compile (ran 10 ms more, after a later step started)
      59,990       0     (0)        0  w1      stamp (ran 2 ms more, after a later step started)
      59,990       0     (0)        0  w1      copy (ran 5 ms more, after a later step started)
      59,990       0     (0)   30,010  w2      link (bad data: started early)
       total       0     (0)   90,000

    0 queued + 90,000 running = 90,000 ms
    """
  with_tool(() => expect_chain(rows, [warning], report))
}

test "a step that ended before the next one started isn't said to overlap it" with scenarios {
  rows = ["compile,w1,0,30000,", "stamp,w1,30005,30008,compile", "link,w2,29990,50000,stamp"]
  warning = `"link" started 18ms before its prerequisite "stamp" ended`
  report = """
    The build took 50s. This chain set its finish time (in ms):

    ready at  queued  (idle)  running  worker  step
           0       0     (0)   29,990  w1      compile (ran 10 ms more, after a later step started)
      29,990       0     (0)        0  w1      stamp (ran 3 ms more, after a later step started)
      29,990       0     (0)   20,010  w2      link (bad data: started early)
       total       0     (0)   50,000

    0 queued + 50,000 running = 50,000 ms
    """
  with_tool(() => expect_chain(rows, [warning], report))
}

test "only the queueing that's counted can be idle" with scenarios {
  rows = [
    "gen,w1,0,1000,", "hog,w2,0,50000,", "stamp,w2,50020,50025,gen", "link,w3,50015,80000,stamp",
  ]
  warning = `"link" started 10ms before its prerequisite "stamp" ended`
  report = """
    The build took 1m 20s. This chain set its finish time (in ms):

    ready at  queued  (idle)  running  worker  step
           0       0     (0)    1,000  w1      gen
       1,000  49,015    (15)        0  w2      stamp (ran 5 ms more, after a later step started)
      50,015       0     (0)   29,985  w3      link (bad data: started early)
       total  49,015    (15)   30,985

    49,015 queued + 30,985 running = 80,000 ms
    """
  with_tool(() => expect_chain(rows, [warning], report))
}

test "a step that took no time didn't run any more" with scenarios {
  rows = [
    "compile,w1,0,120000,",
    "all objects,w1,120003,120003,compile",
    "link,w2,120000,150000,all objects",
    "publish,w1,150250,151000,link",
  ]
  warning = `"link" started 3ms before its prerequisite "all objects" ended`
  report = """
    The build took 2m 31s. This chain set its finish time (in ms):

    ready at  queued  (idle)  running  worker  step
           0       0     (0)  120,000  w1      compile
     120,000       0     (0)        0  w1      all objects
     120,000       0     (0)   30,000  w2      link (bad data: started early)
     150,000     250   (250)      750  w1      publish
       total     250   (250)  150,750

    250 queued + 150,750 running = 151,000 ms
    """
  with_tool(() => expect_chain(rows, [warning], report))
}

test "the chain goes to a prerequisite that ran later, however large the error" with scenarios {
  rows = ["a,w1,0,10,", "late,w1,30,40,", "b,w2,20,60,a;late"]
  warning = `"b" started 20ms before its prerequisite "late" ended`
  report = """
    The build took 60ms. This chain set its finish time (in ms):

    ready at  queued  (idle)  running  worker  step
           0      20    (10)        0  w1      late (ran 10 ms more, after a later step started)
          20       0     (0)       40  w2      b (bad data: started early)
       total      20    (10)       40

    20 queued + 40 running = 60 ms
    """
  with_tool(() => expect_chain(rows, [warning], report))
}

test "a step that began before the next one counts its time until then" with scenarios {
  rows = ["compile,w1,0,600000,", "stamp,w1,600002,600004,compile", "link,w2,600003,900000,stamp"]
  warning = `"link" started 1ms before its prerequisite "stamp" ended`
  report = """
    The build took 15m. This chain set its finish time (in ms):

    ready at  queued  (idle)  running  worker  step
           0       0     (0)  600,000  w1      compile
     600,000       2     (2)        1  w1      stamp (ran 1 ms more, after a later step started)
     600,003       0     (0)  299,997  w2      link (bad data: started early)
       total       2     (2)  899,998

    2 queued + 899,998 running = 900,000 ms
    """
  with_tool(() => expect_chain(rows, [warning], report))
}

// Ties

test "a tie goes to the compile that ran, and not to the stamp that queued" with scenarios {
  rows = ["compile,w1,0,600000,", "stamp,w1,600000,600000,", "link,w1,600000,660000,compile;stamp"]
  report = """
    The build took 11m. This chain set its finish time (in ms):

    ready at  queued  (idle)  running  worker  step
           0       0     (0)  600,000  w1      compile
     600,000       0     (0)   60,000  w1      link
       total       0     (0)  660,000

    0 queued + 660,000 running = 660,000 ms
    """
  with_tool(() => expect_chain(rows, warnings: [], report))
}

test "a tie for the finish goes to the step that queued least" with scenarios {
  rows = ["fetch,w1,0,5000,", "test,w1,6000,300000,fetch", "lint,w2,290000,300000,fetch"]
  report = """
    The build took 5m. This chain set its finish time (in ms):

    ready at  queued   (idle)  running  worker  step
           0       0      (0)    5,000  w1      fetch
       5,000   1,000  (1,000)  294,000  w1      test
       total   1,000  (1,000)  299,000

    1,000 queued + 299,000 running = 300,000 ms
    """
  with_tool(() => expect_chain(rows, warnings: [], report))
}

test "a tie counts the queueing of the whole trail" with scenarios {
  rows = [
    "configure,w1,0,4000,", "compile,w1,5000,600000,configure",
    "version,w2,598000,599000,configure", "stamp,w2,599000,600000,version",
    "link,w1,600000,660000,compile;stamp",
  ]
  report = """
    The build took 11m. This chain set its finish time (in ms):

    ready at  queued   (idle)  running  worker  step
           0       0      (0)    4,000  w1      configure
       4,000   1,000  (1,000)  595,000  w1      compile
     600,000       0      (0)   60,000  w1      link
       total   1,000  (1,000)  659,000

    1,000 queued + 659,000 running = 660,000 ms
    """
  with_tool(() => expect_chain(rows, warnings: [], report))
}

test "steps that take no time win a tie by making the trail longer" with scenarios {
  rows = ["link,w1,0,60000,", "stamp,w1,60000,60000,link", "all,w2,60000,60000,link;stamp"]
  report = """
    The build took 1m. This chain set its finish time (in ms):

    ready at  queued  (idle)  running  worker  step
           0       0     (0)   60,000  w1      link
      60,000       0     (0)        0  w1      stamp
      60,000       0     (0)        0  w2      all
       total       0     (0)   60,000

    0 queued + 60,000 running = 60,000 ms
    """
  with_tool(() => expect_chain(rows, warnings: [], report))
}

test "a tie between equal trails goes to the later start, and then to the last name"
    with scenarios {
  rows = [
    "gen,w1,0,2000,", "fetch,w3,0,1000,", "a,w1,2000,9000,gen", "b,w2,2000,9000,gen",
    "c,w3,1000,9000,fetch", "link,w1,9000,12000,a;b;c",
  ]
  report = """
    The build took 12s. This chain set its finish time (in ms):

    ready at  queued  (idle)  running  worker  step
           0       0     (0)    2,000  w1      gen
       2,000       0     (0)    7,000  w2      b
       9,000       0     (0)    3,000  w1      link
       total       0     (0)   12,000

    0 queued + 12,000 running = 12,000 ms
    """
  with_tool(() => expect_chain(rows, warnings: [], report))
}

test "a step off the chain is flagged, and leaves the chain alone" with scenarios {
  rows = ["gen,w2,0,10,", "a,w2,10,30,gen", "b,w1,7,30,", "c,w3,30,60,a;b", "x,w4,7,8,a"]
  warnings = [`"x" started 23ms before its prerequisite "a" ended`]
  report = """
    The build took 60ms. This chain set its finish time (in ms):

    ready at  queued  (idle)  running  worker  step
           0       0     (0)       10  w2      gen
          10       0     (0)       20  w2      a
          30       0     (0)       30  w3      c
       total       0     (0)       60

    0 queued + 60 running = 60 ms
    """
  with_tool(() => expect_chain(rows, warnings, report))
}

test "a tie compares queueing as it was recorded, though the chain cuts it short" with scenarios {
  rows = [
    "gen,w1,0,40000,", "stamp,w1,50010,50020,gen", "compile,w2,10005,50020,",
    "link,w3,50000,80000,compile;stamp",
  ]
  warnings = [
    `"link" started 20ms before its prerequisite "compile" ended`,
    `"link" started 20ms before its prerequisite "stamp" ended`,
  ]
  report = """
    The build took 1m 20s. This chain set its finish time (in ms):

    ready at  queued    (idle)  running  worker  step
           0  10,005  (10,005)   39,995  w2      compile (ran 20 ms more, after a later step started)
      50,000       0       (0)   30,000  w3      link (bad data: started early)
       total  10,005  (10,005)   69,995

    10,005 queued + 69,995 running = 80,000 ms
    """
  with_tool(() => expect_chain(rows, warnings, report))
}

test "a flagged step adds no queueing to its trail" with scenarios {
  rows = ["gen,w1,0,1000,", "pack,w1,1000,5000,gen", "upload,w2,900,5000,pack"]
  warnings = [`"upload" started 4.1s before its prerequisite "pack" ended`]
  report = """
    The build took 5s. This chain set its finish time (in ms):

    ready at  queued  (idle)  running  worker  step
           0       0     (0)      900  w1      gen (ran 100 ms more, after a later step started)
         900       0     (0)        0  w1      pack (ran 4,000 ms more, after a later step started)
         900       0     (0)    4,100  w2      upload (bad data: started early)
       total       0     (0)    5,000

    0 queued + 5,000 running = 5,000 ms
    """
  with_tool(() => expect_chain(rows, warnings, report))
}
