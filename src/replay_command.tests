// Tests of `buildwait replay`. The log that it saves is tested in out_option.tests.
import system
import server/scenarios { CommandResult, run_command }
import ./made_up { header }
import ./main { with_tool }

pub const queued_log = header + """
  build,ci-1,1000,2000,
  test 1,ci-1,2000,6000,build
  test 2,ci-2,2000,6000,build
  test 3,ci-1,6000,8500,build
  package,ci-2,6000,11000,build
  sign,ci-1,12000,14000,package
  """

const two_compiles_log = header + """
  configure,w1,0,4000,
  compile a,w1,4000,34001,configure
  compile b,w2,4200,29200,configure
  link,w1,34250,43250,compile a;compile b
  """

pub const three_worker_figures = """
  Recorded: 13,000 ms
  Replayed unchanged on 2 workers: 12,000 ms
  Replayed as asked on 3 workers: 10,500 ms
  Saving: 1,500 ms
  As asked, with no queueing: 8,000 ms

  """

const too_long = CommandResult {
  exit_code: 2,
  stderr: "buildwait: a replay would be too long: its times would have over 15 digits\n",
}

test "replay says what another worker would save" with scenarios {
  with_tool(() => {
    expect run_command("replay - --workers 3", input: queued_log)
      == CommandResult { stdout: three_worker_figures }
  })
}

// README.md gives this as a limit.
test "a moment's overlap raises the default workers, and so hides a saving" with scenarios {
  input = header + "a,w1,0,60001,\nb,w1,60000,120000,\n"
  stdout = """
    Recorded: 120,000 ms
    Replayed unchanged on 2 workers: 60,001 ms
    Replayed as asked on 2 workers: 60,001 ms
    Saving: 0 ms
    As asked, with no queueing: 60,001 ms

    """
  with_tool(() => {
    expect run_command("replay - --workers 2", input) == CommandResult { stdout }
  })
}

test "replay says what starting the most work ahead first would save" with scenarios {
  stdout = """
    Recorded: 13,000 ms
    Replayed unchanged on 2 workers: 12,000 ms
    Replayed as asked on 2 workers: 10,500 ms
    Saving: 1,500 ms
    As asked, with no queueing: 8,000 ms

    """
  with_tool(() => {
    expect run_command("replay - --order longest", input: queued_log) == CommandResult { stdout }
  })
}

test "halving a step saves only until another holds the build up" with scenarios {
  stdout = """
    Recorded: 43,250 ms
    Replayed unchanged on 2 workers: 43,001 ms
    Replayed as asked on 2 workers: 38,000 ms
    Saving: 5,001 ms
    As asked, with no queueing: 38,000 ms

    """
  with_tool(() => {
    expect run_command("replay - --scale 'compile a=50'", input: two_compiles_log)
      == CommandResult { stdout }
  })
}

test "changes can be combined, and can lengthen the build" with scenarios {
  input = header + """
    fetch,w1,0,1000,
    cc opt=2,w1,1000,4001,fetch
    cc util,w2,1000,3001,fetch
    gcc check,w3,1000,1700,fetch
    link,w1,4001,5001,cc opt=2;cc util
    """
  stdout = """
    Recorded: 5,001 ms
    Replayed unchanged on 3 workers: 5,001 ms
    Replayed as asked on 1 worker: 6,201 ms
    Saving: -1,200 ms
    As asked, with no queueing: 4,001 ms

    """
  options = "--workers 1 --scale 'cc *=150' --scale 'cc opt=2=50' --scale fetch=0"
  with_tool(() => {
    expect run_command("replay - {options}", input) == CommandResult { stdout }
  })
}

test "a pattern can begin with a dash, or have a character that arguments escape" with scenarios {
  name = each("-O2 build", "\u{10fe80}")
  input = header + "{name},w1,0,100,\n"
  with_tool(() => {
    expect run_command("replay - --scale '{system.decode_file_name(name)}=70'", input).stdout
      .contains("Saving: 30 ms")
  })
}

test "bad data is replayed with every step waiting for its prerequisites" with scenarios {
  input = header + "a,box,0,5000,\nb,box,0,3000,\nc,box,4000,6000,a\n"
  stdout = """
    Recorded: 6,000 ms
    Replayed unchanged on 2 workers: 7,000 ms
    Replayed as asked on 2 workers: 7,000 ms
    Saving: 0 ms
    As asked, with no queueing: 7,000 ms

    """
  stderr = "buildwait: bad data: \"c\" started 1s before its prerequisite \"a\" ended\n"
  with_tool(() => {
    expect run_command("replay -", input) == CommandResult { exit_code: 1, stdout, stderr }
  })
}

test "a replay whose times would have over 15 digits is refused" with scenarios {
  input = header + "a,w1,0,600000000000000,\nb,w2,0,600000000000000,\n"
  with_tool(() => {
    expect run_command("replay - --workers 1", input) == too_long
  })
}

test "a replay is refused if the unchanged one is too long, however short it is itself"
    with scenarios {
  input = header + "a,w1,-1,999999999999999,\n"
  with_tool(() => {
    expect run_command("replay - --scale a=0", input) == too_long
  })
}

test "a pattern that matches no step is refused, and named" with scenarios {
  stderr = "buildwait: the pattern \"compile\" matches no step\n"
  with_tool(() => {
    expect run_command("replay - --scale compile=50", input: two_compiles_log)
      == CommandResult { exit_code: 2, stderr }
  })
}

test "replay refuses a log just as chain does" with scenarios {
  input = header + each("", "a,w,5,1,", "a,w,0,1,a", "a,w,0,1,b")
  with_tool(() => {
    outcome = run_command("replay -", input)
    expect outcome.exit_code == 2 and outcome == run_command("chain -", input)
  })
}

test "replay refuses a bad option value, and names the option" with scenarios {
  (option, value) = each(
    ("--workers", "0"),
    ("--workers", "1000001"),
    ("--workers", "1.5"),
    ("--order", "shortest"),
    ("--scale", "link"),
    ("--scale", "link=1001"),
    ("--scale", "\u{10fe80}=50"),  // This stands for a byte that isn't UTF-8.
  )
  with_tool(() => {
    outcome = run_command("replay good.csv {option} '{value}'")
    expect outcome.exit_code == 2 and outcome.stdout == "" and outcome.stderr.contains(option)
  })
}
