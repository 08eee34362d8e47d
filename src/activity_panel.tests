import ./activity
import ./build { Step }
import ./chart
import ./lanes
import ./made_up { Sketch, Sketches, build_from, build_of }
import ./read_back { attribute, elements, is_near, labels, panel, x_of }

// Draws just this panel. Its first two plots meet at y = 104, and the third stands on y = 246.
fn plots_of(rows: [Text]) -> Text {
  build = build_from(rows)
  var picture = Canvas(build, 1400)
  draw(edit picture, build, activity.measure(build))
  picture.svg()
}

test "workers rise from the line that the queue hangs from" {
  plots = plots_of(["a,w1,0,1000,", "b,w2,0,500,", "c,w1,3000,9800,a"])
  expect plots.contains("<path class='busy' d='M220 104H220V40H270V72H320V104H520V72H1200V104Z'/>")
  expect plots.contains("<path class='queued' d='M220 104H320V168H520V104H1200V104Z'/>")
  expect plots.contains("<path class='blocked' d='M220 246H220V182H320V246H1200V246Z'/>")
  expect plots.contains(">peak 2<") and plots.contains(">average 0.8<")
}

test "a pixel shows the average of its milliseconds" {
  expect plots_of(["a,w,0,15,", "b,w,9800,9800,"])
    .contains("d='M220 104H220V40H221V72H222V104H1200V104Z'")
}

test "a step that queues alone can be seen beside a long queue" {
  rows = List.filled_by(639, n => "s{n},w,1000,1000,") + ["first,w,0,0,", "last,w,5000,9800,"]
  expect plots_of(rows).contains("d='M220 104H220V168H320V106H720V104H1200V104Z'")
}

test "a build that took no time has empty plots" {
  plots = plots_of(["a,w,5,5,"])
  expect plots.count(">none<") == 3 and not plots.contains("<path")
}

// Counts the busy workers, queued steps and blocked steps, for each millisecond.
fn census(build: Build) -> [List<Int>; 3] {
  var busy = List<Int>(), queued = List<Int>(), blocked = List<Int>()
  for now in build.start..build.finish {
    running = build.steps.filter(step => step.start <= now < step.end)
    waiting = build.steps.filter(step => now < step.start)
    held = waiting.count(step => step.needs.any(need => now < build.steps[need].end))
    busy.push(Set.of(running.map(step => step.worker)).size)
    queued.push(waiting.size - held)
    blocked.push(held)
  }

  [busy, queued, blocked]
}

// Counts the workers that have started a step and have yet to end one, for each millisecond.
fn workers_in_use(build: Build) -> List<Int> {
  List.filled_by(build.finish - build.start, elapsed => {
    now = build.start + elapsed
    started = Set.of(build.steps.filter(step => step.start <= now).map(step => step.worker))
    unfinished = Set.of(build.steps.filter(step => now < step.end).map(step => step.worker))
    started.intersection(unfinished).size
  })
}

// Returns the y of a plot's outline at each of `middles`. The outline is
// written as M left baseline, then H x V y for each change, and Z.
fn outline_in(plot: Str, class: Str, baseline: F64, middles: [F64]) -> List<F64> {
  path = plot.cut_text("<path class='{class}' d='").1?.cut('Z').0 else panic("there's no outline")
  moves = path.split('H').list()
  expect moves[0] == "M220 {baseline}" and moves.last() == "1200V{baseline}"
  changes = moves[1..].map(move => {
    x = move.cut('V').0.to_float() else panic("{move} has no x")
    (x, move.cut('V').1?.to_float() else panic("{move} has no y"))
  })

  expect changes.is_sorted_by(change => change.0)
  middles.map(middle => changes.last_where(change => change.0 < middle)?.1 else baseline)
}

// Checks the chart of a build that's `slowdown` times as slow against a census of the original.
fn expect_plots_match_census(original: Build, slowdown: Int, lane_limit: lanes.LaneLimit? = none) {
  build = Build(original.steps.map(step => {
    Step { ..step, start: step.start * slowdown, end: step.end * slowdown }
  }))

  length = build.finish - build.start
  plots = elements(panel(chart.svg(build, 1400, lane_limit), "Busy workers"), "<rect class='band'")
  expect plots.size == 3
  for at, counts in census(original) {
    (class, name) = [
      ("busy", "busy workers"),
      ("queued", "steps queued"),
      ("blocked", "steps waiting for prerequisites"),
    ][at]
    (plot, rises, peak) = (plots[at], class != "queued", counts.max() else 0)
    heading: List<Text> = if rises { [name, "0"] } else { [name] }
    if peak == 0 {
      expect labels(plot).starts_with(heading + ["none"]) and not plot.contains("<path")
      continue
    }

    scale = if class == "busy" { workers_in_use(original).max() else 0 } else { peak }
    mean = (F64(counts.sum()) / F64(counts.size)).to_fixed(1)
    expect labels(plot).starts_with(heading + ["{scale}", "peak {peak}", "average {mean}"])

    columns = min(length, 980)
    times = List.filled_by(columns, n => (length * n / columns, length * (n + 1) / columns))
    middles = times.map(
      ((from, to)) => (x_of(build, build.start + from) + x_of(build, build.start + to)) / 2.0
    )
    baseline = attribute(plot, "y") + if rises { 64.0 } else { 0.0 }
    for column, y in outline_in(plot, class, baseline, middles) {
      (from, to) = times[column]
      var total = 0
      for now in from..to { total += counts[now / slowdown] }
      count = F64(total) / F64(to - from)

      // A count of 1 is 2 pixels high at least, and a fraction is that much of it.
      least = 2.0 * min(count, 1.0)
      height = if rises { baseline - y } else { y - baseline }
      expect is_near(height, max(64.0 * count / F64(scale), least))
    }
  }
}

test "the plots' shapes, peaks and averages match a census" (sketches: Sketches) {
  expect_plots_match_census(build_of(sketches, allow_bad_data: true), slowdown: 1)
}

test "the plots match a census if a pixel has many milliseconds, and one step is a small share" (
  sketches: Sketches,
) {
  crowd =
    List.filled(40, Sketch { worker: 0, delay: 12, duration: 1, needs_back: [], is_skewed: false })
  first = Sketch { worker: 1, delay: 0, duration: 0, needs_back: [], is_skewed: false }
  expect_plots_match_census(
    build_of(sketches + crowd + [first], allow_bad_data: true),
    slowdown: 211,
  )
}

test "thousands are written with commas" {
  rows = List.filled_by(1500, n => "s{n},w,1000,1000,") + ["first,w,0,0,", "last,w,0,1250,"]
  expect labels(plots_of(rows))[6..10] == ["steps queued", "1,500", "peak 1,500", "average 1,200.0"]
}

test "the plots still count each worker that's in the shared lane" (sketches: Sketches) {
  expect_plots_match_census(build_of(sketches, allow_bad_data: true), slowdown: 1, lane_limit: 1)
}

test "with a worker for each step, the busy workers' peak fills the plot" (sketches: Sketches) {
  steps = build_of(sketches, allow_bad_data: true).steps
  build = Build(steps.map(step => Step { ..step, worker: "pod for {step.name}" }))
  expect_plots_match_census(build, slowdown: 1)
  texts = labels(panel(chart.svg(build, 1400), "Busy workers"))
  expect texts[2] == "none" or texts[3] == "peak {texts[2]}"
}
