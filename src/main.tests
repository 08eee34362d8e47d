// These tests run the real main on a simulated machine.
import server/scenarios { CommandResult, read_file, run_command, start_command }

const good_log = """
  step,worker,start,end,needs
  configure,w1,0,4000,
  compile a.c,w1,4000,34000,configure
  compile b.c,w2,4200,21000,configure
  compile c.c,w2,21500,52000,configure
  link,w1,52250,61250,compile a.c;compile b.c;compile c.c
  """

const good_report = """
  The build took 1m 1.25s. This chain set its finish time (in ms):

  ready at  queued  (idle)  running  worker  step
         0       0     (0)    4,000  w1      configure
     4,000  17,500   (700)   30,500  w2      compile c.c
    52,000     250   (250)    9,000  w1      link
     total  17,750   (950)   43,500

  17,750 queued + 43,500 running = 61,250 ms
  (idle) is the part of the queueing when the step's worker was running nothing.

  """

const skewed_log = "step,worker,start,end,needs\na,w1,100,150,\nb,w2,147,160,a\n"
const skew_warning = "buildwait: bad data: \"b\" started 3ms before its prerequisite \"a\" ended\n"

fn with_tool(scene: fn()) {
  scenarios.run(
    main,
    autostart: false,
    files: [("good.csv", good_log), ("skewed.csv", skewed_log)],
    scene,
  )
}

test "chain lists the chain of a file or of standard input" with scenarios {
  with_tool(() => {
    expect run_command("chain good.csv") == CommandResult { stdout: good_report }
    expect run_command("chain -", input: good_log) == CommandResult { stdout: good_report }
  })
}

test "bad data is flagged, and the chain still adds up" with scenarios {
  stdout = """
    The build took 60ms. This chain set its finish time (in ms):

    ready at  queued  (idle)  running  worker  step
           0       0     (0)       47  w1      a (ran 3 ms more, overlapping the next step)
          47       0     (0)       13  w2      b (bad data: started early)
       total       0     (0)       60

    0 queued + 60 running = 60 ms
    (idle) is the part of the queueing when the step's worker was running nothing.

    """
  with_tool(() => {
    expect run_command("chain skewed.csv")
      == CommandResult { exit_code: 1, stdout, stderr: skew_warning }
  })
}

test "chart prints the same picture that it saves" with scenarios {
  with_tool(() => {
    printed = run_command("chart good.csv --width 2000")
    expect printed.exit_code == 0 and printed.stderr == ""
    expect printed.stdout.starts_with(`<svg xmlns="http://www.w3.org/2000/svg" width="2000"`)
    expect run_command("chart good.csv -w 2000 -o out.svg") == CommandResult {}
    expect read_file("out.svg") == printed.stdout
  })
}

test "a log with bad data is still charted" with scenarios {
  with_tool(() => {
    expect run_command("chart skewed.csv -o out.svg")
      == CommandResult { exit_code: 1, stderr: skew_warning }
    expect read_file("out.svg") is some(picture) and picture.ends_with("</svg>\n")
  })
}

test "chart says why it can't save, and never overwrites the log" with scenarios {
  with_tool(() => {
    expect run_command("chart good.csv -o ./good.csv")
      == CommandResult { exit_code: 2, stderr: "buildwait: --out would overwrite the log\n" }
    expect read_file("good.csv") == good_log
    expect run_command("chart good.csv -o nowhere/out.svg").exit_code == 3
    expect run_command("chart good.csv --width 999").exit_code == 2
  })
}

test "a log that's missing or unusable exits with 2" with scenarios {
  with_tool(() => {
    expect run_command("chain x")
      == CommandResult { exit_code: 2, stderr: "buildwait: \"x\": no such file or folder\n" }
    expect run_command("chain -", input: "step,worker,start,end,needs\na,w,5,1,")
      == CommandResult { exit_code: 2, stderr: "buildwait: line 2: \"a\" ends before it starts\n" }
  })
}

test "a step's name can't send escape codes to the terminal" with scenarios {
  with_tool(() => {
    outcome =
      run_command("chain -", input: "step,worker,start,end,needs\na,w,0,5,\n\u{1b}[2J,w,1,9,a")
    expect outcome.exit_code == 1
    expect not outcome.stdout.has('\u{1b}') and not outcome.stderr.has('\u{1b}')
  })
}

test "a reader that goes away ends the tool with 141" with scenarios {
  with_tool(() => {
    process = start_command("chain good.csv")
    process.close_output()
    expect process.wait_for_exit(1m) == 141
  })
}
