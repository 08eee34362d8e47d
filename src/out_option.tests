// Tests of what `--out` saves, and which files it won't replace. Links, redirects and pipes that
// have a name are tried in test/run.sh.
import server/scenarios { CommandResult, read_file, read_file_bytes, run_command, write_file }
import ./made_up { Sketches, build_of, header, log_of }
import ./main { good_log, skew_warning, with_tool }
import ./replay_command { queued_log, three_worker_figures }

const short_log = header + """
  configure,w1,0,4000,
  compile,w1,4100,34000,configure
  link,w2,34250,43250,compile

  """

const ci_log = header + """
  fetch,ci-1,500,2500,
  compile,ci-1,3000,23000,fetch
  docs,ci-2,2600,7600,fetch
  link,ci-2,24000,29000,compile

  """

const would_overwrite = CommandResult {
  exit_code: 2,
  stderr: "buildwait: --out would overwrite the log\n",
}

// What the file at --out has after its first bytes.
type Ending = log | log_with_a_wrong_byte(u16) | end_of_log(u16) | log_and_more(u8)

fn bytes_of(ending: Ending, log: Str) -> List<u8> {
  var bytes = copy log.bytes
  match ending {
    :log => {}
    :log_with_a_wrong_byte(at) => bytes[Int(at) % log.size] ^= 1
    :end_of_log(at) => bytes.remove_range(0, Int(at) % log.size + 1)
    :log_and_more(byte) => bytes.push(byte)
  }

  bytes
}

// What's saved

test "chart prints the same picture that it saves" with scenarios {
  with_tool(() => {
    printed = run_command("chart good.csv --width 2000")
    expect printed.exit_code == 0 and printed.stderr == ""
    expect printed.stdout.starts_with(`<svg xmlns="http://www.w3.org/2000/svg" width="2000"`)
    expect run_command("chart good.csv -w 2000 -o out.svg") == CommandResult {}
    expect read_file("out.svg") == printed.stdout
  })
}

test "a log with bad data is still charted" with scenarios {
  with_tool(() => {
    expect run_command("chart skewed.csv -o out.svg")
      == CommandResult { exit_code: 1, stderr: skew_warning }
    expect read_file("out.svg") is some(picture) and picture.ends_with("</svg>\n")
  })
}

test "replay saves a log that chain and chart can read" with scenarios {
  saved = header + """
    build,w1,0,1000,
    test 1,w1,1000,5000,build
    test 2,w2,1000,5000,build
    test 3,w3,1000,3500,build
    package,w3,3500,8500,build
    sign,w1,8500,10500,package

    """
  stdout = """
    The build took 10.5s. This chain set its finish time (in ms):

    ready at  queued  (idle)  running  worker  step
           0       0     (0)    1,000  w1      build
       1,000   2,500     (0)    5,000  w3      package
       8,500       0     (0)    2,000  w1      sign
       total   2,500     (0)    8,000

    2,500 queued + 8,000 running = 10,500 ms
    (idle) is the part of the queueing when the step's worker was running nothing.

    """
  option = each("--out", "-o")
  with_tool(() => {
    expect run_command("replay - --workers 3 {option} new.csv", input: queued_log)
      == CommandResult { stdout: three_worker_figures }
    expect read_file("new.csv") == saved
    expect run_command("chain new.csv") == CommandResult { stdout }
    expect run_command("chart new.csv -o new.svg") == CommandResult {}
  })
}

test "the replay of a log with bad data is saved, and has none" with scenarios {
  with_tool(() => {
    outcome = run_command("replay skewed.csv -o new.csv")
    expect outcome.exit_code == 1 and outcome.stderr == skew_warning
    expect run_command("chain new.csv").exit_code == 0
  })
}

test "a replay that's refused prints and saves nothing" with scenarios {
  (options, rows) = each(
    ("", "a,w,5,1,"),
    ("--scale a=1001", "a,w,0,1,"),
    ("--scale b=1", "a,w,0,1,"),
    ("--scale a=101", "a,w,0,999999999999999,"),
    ("--scale a=1", "a,w,-1,999999999999999,"),
  )
  with_tool(() => {
    outcome = run_command("replay - -o new.csv {options}", input: header + "{rows}")
    expect outcome.exit_code == 2 and outcome.stdout == "" and read_file("new.csv") is none
  })
}

test "--out doesn't make a folder that's missing" with scenarios {
  with_tool(() => {
    write_file("log.csv", ci_log)
    lost = run_command("replay log.csv -o missing/new.csv")
    expect lost.exit_code == 3 and lost.stdout == "" and lost.stderr.contains("can't write")
    expect read_file("missing/new.csv") is none
  })
}

// Protecting the log

test "chart says why it can't save, and never overwrites the log" with scenarios {
  with_tool(() => {
    expect run_command("chart good.csv -o ./good.csv") == would_overwrite
    expect read_file("good.csv") == good_log
    expect run_command("chart good.csv -o nowhere/out.svg").exit_code == 3
  })
}

test "replay says why it can't save, and never overwrites the log" with scenarios {
  with_tool(() => {
    expect run_command("replay good.csv -o ./good.csv") == would_overwrite
    expect read_file("good.csv") == good_log
    lost = run_command("replay good.csv -o nowhere/new.csv")
    expect lost.exit_code == 3 and lost.stdout == "" and lost.stderr.contains("can't write")
  })
}

test "--out doesn't overwrite a log that's piped in, with or without its title line"
    with scenarios {
  (command, title) = (each("chart", "replay"), each("build 812\n", ""))
  with_tool(() => {
    write_file("log.csv", title + short_log)
    expect run_command("{command} - -o log.csv", input: short_log) == would_overwrite
    expect read_file("log.csv") == title + short_log
  })
}

test "--out replaces another build's log" with scenarios {
  stdout = """
    Recorded: 43,250 ms
    Replayed unchanged on 1 worker: 42,900 ms
    Replayed as asked on 1 worker: 42,900 ms
    Saving: 0 ms
    As asked, with no queueing: 42,900 ms

    """
  saved = header + """
    configure,w1,0,4000,
    compile,w1,4000,33900,configure
    link,w1,33900,42900,compile

    """
  with_tool(() => {
    write_file("old.csv", header + "configure,w1,0,5000,\nlink,w1,5000,9000,configure\n")
    expect run_command("replay - -o old.csv", input: short_log) == CommandResult { stdout }
    expect read_file("old.csv") == saved
  })
}

test "--out replaces a copy of a log whose file was named" with scenarios {
  figures = """
    Recorded: 28,500 ms
    Replayed unchanged on 2 workers: 27,000 ms
    Replayed as asked on 1 worker: 32,000 ms
    Saving: -5,000 ms
    As asked, with no queueing: 27,000 ms

    """
  report = """
    The build took 32s. This chain set its finish time (in ms):

    ready at  queued  (idle)  running  worker  step
           0       0     (0)    2,000  w1      fetch
       2,000   5,000     (0)   20,000  w1      compile
      27,000       0     (0)    5,000  w1      link
       total   5,000     (0)   27,000

    5,000 queued + 27,000 running = 32,000 ms
    (idle) is the part of the queueing when the step's worker was running nothing.

    """
  with_tool(() => {
    write_file("log.csv", ci_log)
    write_file("copy.csv", ci_log)
    expect run_command("replay log.csv --workers 1 -o copy.csv")
      == CommandResult { stdout: figures }
    expect read_file("log.csv") == ci_log
    expect run_command("chain copy.csv") == CommandResult { stdout: report }
  })
}

test "--out is refused just when its file ends with the log from standard input" (
  sketches: Sketches,
  beginning: List<u8>,
  ending: Ending,
  is_from_spreadsheet: Bool,
  is_replay: Bool,
) with scenarios {
  plain = log_of(build_of(sketches, allow_bad_data: true))
  input = if is_from_spreadsheet { "\u{feff}" + plain.replace("\n", "\r\n") } else { plain }
  existing = beginning + bytes_of(ending, input)
  command = if is_replay { "replay" } else { "chart" }
  with_tool(() => {
    write_file("old", existing)
    outcome = run_command("{command} - -o old", input)
    if existing.ends_with(input) {
      expect outcome == would_overwrite and read_file_bytes("old") == existing
    } else {
      expect outcome == run_command("{command} - -o new", input)
      expect read_file("new") is some(saved) and read_file("old") == saved
    }
  })
}
