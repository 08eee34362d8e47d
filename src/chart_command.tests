// Tests of `buildwait chart`. chart.tests and the panels' tests look at the picture in more detail.
import server/scenarios { CommandResult, read_file, run_command }
import ./made_up { header }
import ./main { with_tool }
import ./read_back { Drawn, drawn, flags, labels, panel }

// A pixel is 100 ms.
const pods_log = header + """
  configure,main,0,10000,
  compile,main,10000,70000,configure
  link,main,70000,98000,compile
  docs,pod-1,10000,40000,configure
  lint,pod-2,15000,20000,configure
  test a,pod-3,40099,50000,configure
  test b,pod-4,50100,60000,configure
  """

fn saved_chart(input: Str, options: Str) -> Text {
  expect run_command("chart - {options} -o build.svg", input) == CommandResult {}
  read_file("build.svg") else panic("no chart was saved")
}

fn lane_bars(picture: Str, class: Str) -> List<Drawn> {
  drawn(panel(picture, "Steps by worker"), class)
}

// Returns each lane's name and note.
fn lane_labels(picture: Str) -> List<Text> {
  lines = panel(picture, "Steps by worker").lines()
  labels(lines.filter(line => line.contains(" end' ")).join("\n"))
}

test "a --width under 1,000 is refused" with scenarios {
  with_tool(() => {
    expect run_command("chart good.csv --width 999").exit_code == 2
  })
}

test "throwaway workers don't flatten the plot of busy workers" with scenarios {
  input = header + """
    configure,main,0,10000,
    test a,pod-1,10000,40000,configure
    test b,pod-2,10000,40000,configure
    test c,pod-3,40000,88000,configure
    test d,pod-4,40000,60000,configure
    report,main,88000,98000,test a;test b;test c;test d
    """
  with_tool(() => {
    picture = saved_chart(input, "")
    expect labels(panel(picture, "Busy workers"))[..4] == ["busy workers", "0", "3", "peak 2"]
    expect labels(picture).has("6 steps on 5 workers took 1m 38s.")
  })
}

test "long names that differ in the middle are shown whole" with scenarios {
  steps = ["billing", "ledger", "refunds"].map(
    part => "//services/payments/{part}/internal/store:go_default_test"
  )
  workers = [11, 12, 13].map(host => "ip-10-120-14-{host}.us-west-2.compute.internal")
  input = header + """
    {steps[0]},{workers[0]},0,30000,
    {steps[1]},{workers[1]},30000,60000,{steps[0]}
    {steps[2]},{workers[2]},60000,98000,{steps[1]}
    """
  with_tool(() => {
    picture = saved_chart(input, "")
    expect picture.starts_with(`<svg xmlns="http://www.w3.org/2000/svg" width="1400"`)
    expect steps.all(name => labels(panel(picture, "The chain")).has(name))
    expect workers.all(name => lane_labels(picture).has(name))
  })
}

// --lanes

test "--lanes puts all but the busiest workers in one lane, and merges their steps" with scenarios {
  with_tool(() => {
    picture = saved_chart(pods_log, "--lanes 1")
    expect lane_labels(picture) == ["main", "3 steps, 100% busy", "4 other workers", "4 steps"]
    [merged] = lane_bars(picture, "merged") else panic("there's one merged bar")
    expect (merged.x, merged.width) == (320.0, 400.0) and merged.tip == "3 steps in 40s"
    [alone] = lane_bars(picture, "step") else panic("one step has no neighbor")
    expect (alone.x, alone.y, alone.width) == (721.0, merged.y, 99.0)
    expect alone.tip.starts_with("test b on pod-4\n") and labels(picture).has("test b")
    expect labels(picture).has("7 steps on 5 workers took 1m 38s.")
    expect labels(picture).has("steps, merged") and not picture.contains("tiny")
  })
}

test "steps in the shared lane that are a pixel apart aren't merged" with scenarios {
  with_tool(() => {
    picture = saved_chart(pods_log, "--lanes 2")
    expect lane_labels(picture)
      == ["main", "3 steps, 100% busy", "pod-1", "1 step, 31% busy", "3 other workers", "3 steps"]
    expect lane_bars(picture, "merged").is_empty() and lane_bars(picture, "step").size == 4
    expect labels(picture).has("steps, merged")
  })
}

test "one worker can be alone in the shared lane" with scenarios {
  with_tool(() => {
    expect lane_labels(saved_chart(pods_log, "--lanes 4")) == [
      "main", "3 steps, 100% busy", "pod-1", "1 step, 31% busy", "pod-3", "1 step, 10% busy",
      "pod-4", "1 step, 10% busy", "1 other worker", "1 step",
    ]
  })
}

test "--lanes changes nothing if every worker fits" with scenarios {
  limit = each(5, 1_000_000)
  with_tool(() => {
    expect saved_chart(pods_log, "--lanes {limit}") == saved_chart(pods_log, "")
  })
}

test "--lanes goes by busy time, and then by the lanes' order" with scenarios {
  input = header + """
    build,z,0,98000,
    a,w10,0,30000,
    b,w2,40000,70000,
    c,w1,0,20000,
    d,w1,0,20000,
    """
  with_tool(() => {
    picture = saved_chart(input, "--lanes 2")
    expect lane_labels(picture)
      == ["w2", "1 step, 31% busy", "z", "1 step, 100% busy", "2 other workers", "3 steps"]
    expect lane_bars(picture, "merged").map(bar => bar.tip) == ["3 steps in 30s"]
    expect lane_bars(picture, "step").size == 1
  })
}

test "the shared lane has a row for the chain, one for bad data and one for the rest"
    with scenarios {
  input = header + """
    gen,main,0,60000,
    docs,main,60000,97000,gen
    long,pod-1,0,90000,
    lint,pod-2,20000,30000,
    format,pod-3,25000,40000,
    early,pod-4,50000,70000,gen
    link,pod-5,90000,98000,long
    """
  stderr = "buildwait: bad data: \"early\" started 10s before its prerequisite \"gen\" ended\n"
  with_tool(() => {
    expect run_command("chart - --lanes 1 -o build.svg", input)
      == CommandResult { exit_code: 1, stderr }
    picture = read_file("build.svg") else panic("no chart was saved")
    expect lane_labels(picture) == ["main", "2 steps, 99% busy", "5 other workers", "5 steps"]

    bars = ["step", "chain-step", "merged"].flat_map(class => lane_bars(picture, class))
    rows = List.filled_by(4, row => {
      bars.filter(bar => bar.y == bars[0].y + F64(24 * row)).map(bar => copy bar.tip.lines()[0])
    })

    expect rows == [
      ["gen on main", "docs on main"],
      ["long on pod-1", "link on pod-5"],
      ["early on pod-4"],
      ["2 steps in 20s"],
    ]
    expect flags(panel(picture, "Steps by worker")).map(flag => (flag.x, flag.y))
      == [(720.0, bars[0].y + 52.0)]
  })
}

test "a bad --lanes is refused, and nothing is saved" with scenarios {
  value = each("0", "1000001", "-1", "1.5", "all", "")
  with_tool(() => {
    outcome = run_command("chart - --lanes '{value}' -o build.svg", input: pods_log)
    expect outcome.exit_code == 2 and outcome.stdout == "" and outcome.stderr.contains("--lanes")
    expect read_file("build.svg") is none
  })
}
