// Tests of what the commands have in common. Like those in *_command.tests and out_option.tests,
// they run the real main on a simulated machine.
import server/scenarios { CommandResult, run_command, start_command }
import ./made_up { Sketches, build_of, header, log_of }

pub const good_log = header + """
  configure,w1,0,4000,
  compile a.c,w1,4000,34000,configure
  compile b.c,w2,4200,21000,configure
  compile c.c,w2,21500,52000,configure
  link,w1,52250,61250,compile a.c;compile b.c;compile c.c
  """

const skewed_log = header + "a,w1,100,150,\nb,w2,147,160,a\n"

pub const skew_warning =
  "buildwait: bad data: \"b\" started 3ms before its prerequisite \"a\" ended\n"

pub fn with_tool(scene: fn()) {
  scenarios.run(
    main,
    autostart: false,
    files: [("good.csv", good_log), ("skewed.csv", skewed_log)],
    scene,
  )
}

test "each prerequisite that a step didn't wait for is named" with scenarios {
  input = header + """
    a,w1,0,50,
    b,w2,1,40,
    done,w3,2,30,
    link,w3,30,90,a;b;done
    docs,w4,35,36,b
    """
  stderr = """
    buildwait: bad data: "link" started 20ms before its prerequisite "a" ended
    buildwait: bad data: "link" started 10ms before its prerequisite "b" ended
    buildwait: bad data: "docs" started 5ms before its prerequisite "b" ended

    """
  with_tool(() => {
    outcome = run_command(each("chain -", "chart -"), input)
    expect outcome.exit_code == 1 and outcome.stderr == stderr
  })
}

test "standard error lists every case of bad data, and nothing else" (sketches: Sketches)
    with scenarios {
  build = build_of(sketches, allow_bad_data: true)
  var cases = List<Text>()
  for step in build.steps {
    for need in step.needs.map(id => build.steps[id]).filter(need => step.start < need.end) {
      early = wording.duration(need.end - step.start)
      cases.push(
        "buildwait: bad data: \"{step.name}\" started {early} before its prerequisite \"{need.name}\" ended"
      )
    }
  }

  with_tool(() => {
    for command in ["chain -", "chart -", "replay -"] {
      outcome = run_command(command, input: log_of(build))
      expect outcome.stderr.lines().map(line => copy line).sorted() == cases.sorted()
      expect outcome.exit_code == if cases.is_empty() { 0 } else { 1 }
    }
  })
}

test "a log that's missing or unusable exits with 2" with scenarios {
  with_tool(() => {
    expect run_command("chain x")
      == CommandResult { exit_code: 2, stderr: "buildwait: \"x\": no such file or folder\n" }
    expect run_command("chain -", input: header + "a,w,5,1,")
      == CommandResult { exit_code: 2, stderr: "buildwait: line 2: \"a\" ends before it starts\n" }
  })
}

test "a prerequisite that isn't in the log is refused" with scenarios {
  stderr = "buildwait: line 2: \"link\" needs \"cached\", which isn't in the log\n"
  with_tool(() => {
    expect run_command("chain -", input: header + "link,w1,0,500,cached\n")
      == CommandResult { exit_code: 2, stderr }
  })
}

test "a cycle of prerequisites is refused" with scenarios {
  input = header + "gen,w1,0,10,link\ncompile,w1,10,20,gen\nlink,w1,20,30,compile\n"
  with_tool(() => {
    outcome = run_command("chart -", input)
    expect outcome.exit_code == 2 and outcome.stdout == "" and outcome.stderr.contains("cycle")
  })
}

test "a step's name can't send escape codes to the terminal" with scenarios {
  with_tool(() => {
    outcome = run_command("chain -", input: header + "a,w,0,5,\n\u{1b}[2J,w,1,9,a")
    expect outcome.exit_code == 1
    expect not outcome.stdout.has('\u{1b}') and not outcome.stderr.has('\u{1b}')
  })
}

test "a reader that goes away ends the tool with 141" with scenarios {
  with_tool(() => {
    process = start_command("chain good.csv")
    process.close_output()
    expect process.wait_for_exit(1m) == 141
  })
}
