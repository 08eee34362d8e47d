import ./build { Step, StepId }
import ./build_log
import ./chain
import ./chart
import ./made_up { Brief, Few, Sketches, build_from, build_of, long_chain, small_build }
import ./paint { Patch, color_at }
import ./read_back { Drawn, attribute, drawn, elements, flags, is_near, labels, panel, x_of }
import ./sample

// A long last step makes a pixel `ms_per_pixel` wide, which crowds the others together.
fn crowded_build(sketches: Sketches, ms_per_pixel: Brief) -> Build {
  build = build_of(sketches, allow_bad_data: true)
  end = max(build.start + 980 * ms_per_pixel, build.finish)
  needs: List<StepId> = [sketches.size - 1]
  Build(build.steps + [Step { name: "long", worker: "w0", start: build.finish, end, needs }])
}

// With `has_tiny_steps`, steps under 8 ms merge.
fn lanes_build(sketches: Sketches, has_tiny_steps: Bool) -> Build {
  if has_tiny_steps { crowded_build(sketches, 2) } else { build_of(sketches, allow_bad_data: true) }
}

fn lanes_of(build: Build) -> Text { panel(chart.svg(build, 1400), "Steps by worker") }

fn merged_step_count(picture: Str) -> Int {
  drawn(picture, "merged").sum(bar => bar.tip.cut(' ').0.to_int() else panic("no count"))
}

// Rows are 24 pixels apart, from the top of the first lane's band.
fn top_of(picture: Str, row: Int) -> F64 {
  attribute(elements(picture, "<rect class='band'")[0], "y") + F64(24 * row)
}

test "the lanes show each step at its time, and the chain's queueing" {
  picture = lanes_of(small_build())
  [link, gen] = drawn(picture, "chain-step") else panic("the chain has two steps")
  expect (gen.x, gen.width, link.x, link.width) == (220.0, 100.0, 520.0, 680.0) and gen.y < link.y
  expect link.tip
    == "link on w2\nwaited 1s for prerequisites, last for gen\nqueued 2s\nran 6.8s, from 3s"
  expect drawn(picture, "queued").map(bar => (bar.x, bar.width)) == [(320.0, 200.0)]
  expect drawn(picture, "step").map(bar => (bar.x, bar.y, bar.width)) == [(230.0, link.y, 290.0)]
  expect drawn(picture, "merged").map(bar => bar.tip) == ["2 tiny steps in 20ms\nfirst: a\nlast: b"]
  expect picture.contains(">4 steps, 99% busy<")
}

test "a tiny step on the chain is painted over its neighbors" {
  build = build_from(["a,w,0,5000,", "stamp,w,5000,5001,a", "b,w,5001,9800,stamp"])
  painted = drawn(lanes_of(build), "chain-step")
  expect painted.size == 3 and painted[2].tip.starts_with("stamp") and painted[2].width == 3.0
}

test "tiny steps merge even if a pixel is under a millisecond" {
  build = build_from(["a,w1,0,1,", "b,w1,1,2,", "c,w1,2,5,", "link,w2,0,900,"])
  expect drawn(lanes_of(build), "merged").map(bar => bar.tip)
    == ["3 tiny steps in 5ms\nfirst: a\nlast: c"]
}

fn expect_every_step_is_drawn(build: Build) {
  picture = panel(chart.svg(build, 1000), "Steps by worker")
  highlighted = drawn(picture, "chain-step")
  expect highlighted.all(bar => bar.width >= 3.0)
  expect highlighted.map(bar => bar.tip.cut_text(" on ").0[..]).sorted()
    == chain.find(build).map(link => build.steps[link.step].name[..]).sorted()
  merged = merged_step_count(picture)
  expect highlighted.size + drawn(picture, "step").size + merged == build.steps.size
}

test "every step is drawn, and each on the chain can be seen" (sketches: Sketches) {
  expect_every_step_is_drawn(build_of(sketches, allow_bad_data: true))
}

test "every step of the sample is drawn, though most are merged" {
  expect_every_step_is_drawn(build_log.parse(sample.log()))
}

test "every step of a chain that's too long to list is drawn" {
  expect_every_step_is_drawn(long_chain())
}

test "each bar is in its row, at its recorded time" (sketches: Sketches, has_tiny_steps: Bool) {
  build = lanes_build(sketches, has_tiny_steps)
  (picture, links) = (lanes_of(build), chain.find(build))
  scale = TimeScale { ms: max(build.length(), 1), pixels: 980 }
  expected = bars.arrange(Traced(build), lanes.lay_out(build).row_of, scale)
  expect ["merged", "chain-step", "step"].sum(class => drawn(picture, class).size) == expected.size
  for bar in expected {
    (first, last) = (build.steps[bar.steps[0]], build.steps[bar.steps[bar.steps.size - 1]])
    (class, min_width, tip) = if bar.steps.size > 1 {
      length = wording.duration(last.end - first.start)
      (
        "merged",
        1.0,
        "{bar.steps.size} tiny steps in {length}\nfirst: {first.name}\nlast: {last.name}",
      )
    } else if links.any(link => link.step == bar.steps[0]) {
      ("chain-step", 3.0, "{first.name} on {first.worker}\n")
    } else {
      ("step", 1.5, "{first.name} on {first.worker}\n")
    }

    [shape] =
      drawn(picture, class).filter(each => each.tip.starts_with(tip)) else panic("no single {tip}")
    expect shape.spans(build, first.start, last.end, min_width)
    expect shape.y == top_of(picture, bar.row) + 3.0
  }
}

test "each lane has its worker's name and figures" (sketches: Sketches) {
  build = build_of(sketches, allow_bad_data: true)
  picture = lanes_of(build)
  (names, figures) =
    (elements(picture, "<text class='name end'"), elements(picture, "<text class='note end'"))
  expected = lanes.lay_out(build).lanes
  expect names.size == expected.size and figures.size == expected.size
  for at, lane in expected {
    steps = build.steps.filter(step => step.worker == lane.worker)
    var busy = 0
    for now in build.start..build.finish {
      busy += Int(steps.any(step => step.start <= now < step.end))
    }

    summary =
      "{steps.size.with_noun("step", "steps")}, {wording.percentage(busy, build.length())} busy"
    for (label, text) in [(names[at], lane.worker), (figures[at], summary)] {
      expect label.lines()[0].ends_with(">{text}</text>")
      expect attribute(label, "y") == top_of(picture, lane.first_row) + F64(12 * lane.row_count + 4)
    }
  }
}

test "a name on a bar is that step's" (sketches: Sketches) {
  build = build_of(sketches, allow_bad_data: true)
  picture = lanes_of(build)
  shapes = drawn(picture, "chain-step") + drawn(picture, "step")
  names = elements(picture, "<text class='name inside")
  expect shapes.count(shape => shape.width >= 40.0) <= names.size
  for label in names {
    (x, y, name) = (attribute(label, "x"), attribute(label, "y"), labels("<text {label}")[0])
    expect shapes.any(shape => {
      shape.tip.starts_with("{name} on ")
        and shape.x < x < shape.x + shape.width
        and y == shape.y + 11.0
    })
  }
}

test "the chain's handovers and queueing are drawn as they're counted" (sketches: Sketches) {
  build = build_of(sketches, allow_bad_data: true)
  (picture, links) = (lanes_of(build), chain.find(build))
  tops = links.map(link => top_of(picture, lanes.lay_out(build).row_of[link.step]))
  (handovers, queues) = (elements(picture, "<line class='handover'"), drawn(picture, "queued"))
  expect handovers.size == links.size and queues.size == links.count(link => link.queued() > 0)
  for at, link in links {
    expect is_near(attribute(handovers[at], "x1"), x_of(build, link.ready))
    expect attribute(handovers[at], "y1") == tops[max(at - 1, 0)] + 10.0
    expect attribute(handovers[at], "y2") == tops[at] + 21.0
    expect link.queued() == 0 or queues.any(queue => {
      queue.spans(build, link.ready, link.start) and queue.y == tops[at] + 19.0
    })
  }
}

test "a flag points at the start of its step's bar" (sketches: Sketches) {
  build = build_of(sketches, allow_bad_data: true)
  picture = lanes_of(build)
  shapes = drawn(picture, "chain-step") + drawn(picture, "step")
  for flag in flags(picture) { expect shapes.any(shape => flag.marks(shape)) }
}

fn painted_lanes(build: Build) -> List<Patch> {
  paint.patches(chart.svg(build, 1400), "Steps by worker")
}

// A pixel is 10 ms, so each run of 1 ms steps is 20 pixels long.
test "a crowd of tiny steps keeps its color, on the chain or flagged" {
  var rows: List<Text> = ["s0,w1,0,1,", "link,w1,200,9800,s199"]
  for n in 1..200 {
    rows.push("s{n},w1,{n},{n + 1},s{n - 1}")
    rows.push("early{n},w2,{n},{n + 1},link")
  }

  build = build_from(rows)
  (picture, painted) = (lanes_of(build), painted_lanes(build))
  expect color_at(painted, 230.0, top_of(picture, 0) + 10.0).is_strong_red()
  expect color_at(painted, 230.0, top_of(picture, 1) + 10.0).is_blue()
}

test "a running step shows, and in red if it's on the chain" (
  sketches: Sketches,
  ms_per_pixel: Brief,
) {
  build = crowded_build(sketches, ms_per_pixel)
  (picture, painted) = (lanes_of(build), painted_lanes(build))
  (links, row_of) = (chain.find(build), lanes.lay_out(build).row_of)
  for id, step in build.steps {
    (y, is_on_chain) = (top_of(picture, row_of[id]) + 10.0, links.any(link => link.step == id))

    // These just clear the SVG's rounding. A step that took no time may be a merged bar's far edge.
    sides: List<F64> = if step.start == step.end and not is_on_chain {
      [0.02, -0.02]
    } else {
      [0.02]
    }

    for time in [step.start, (step.start + step.end) / 2] {
      colors = sides.map(side => color_at(painted, x_of(build, time) + side, y))
      expect colors.any(color => color.is_strong_red() or (color.is_blue() and not is_on_chain))
    }
  }
}

test "a chain that keeps changing workers doesn't paint the lanes between them red" {
  var rows: List<Text> = [
    "s0,w1,0,1,", "lint,w2,0,900,", "docs,w3,500,900,", "link,w1,200,9800,s199",
  ]
  for n in 1..200 { rows.push("s{n},w{1 + n % 2 * 3},{n},{n + 1},s{n - 1}") }
  build = build_from(rows)
  (picture, painted) = (lanes_of(build), painted_lanes(build))
  expect color_at(painted, 230.0, top_of(picture, 1) + 10.0).is_blue()
  expect not color_at(painted, 230.0, top_of(picture, 2) + 10.0).is_strong_red()
}

test "only a step on the chain is red, and no line covers a step or its queueing" (
  sketches: Sketches,
  ms_per_pixel: Brief,
) {
  build = crowded_build(sketches, ms_per_pixel)
  (picture, painted) = (lanes_of(build), painted_lanes(build))
  (on_chain, others) =
    (drawn(picture, "chain-step"), drawn(picture, "step") + drawn(picture, "merged"))
  for row in 0..lanes.lay_out(build).row_count {
    top = top_of(picture, row) + 3.0
    for time in Set.of(build.steps.flat_map(step => copy [step.start, step.end][..])) {
      x = x_of(build, time)

      // An outline reaches half a pixel past its bar.
      if on_chain.any(bar => bar.y == top and bar.x - 0.5 <= x <= bar.x + bar.width + 0.5) {
        continue
      }

      color = color_at(painted, x, top + 7.0)
      expect not color.is_strong_red()
      expect color.is_blue()
        or not others.any(bar => bar.y == top and bar.x <= x <= bar.x + bar.width)
    }
  }

  amber = paint.color_of(chart.svg(build, 1400), "queued", "fill")
  for queue in drawn(picture, "queued") {
    for x in [queue.x, queue.x + queue.width] {
      expect color_at(painted, x, queue.y + 1.0) == amber
    }
  }
}

fn short_chart(build: Build, limit: lanes.LaneLimit) -> Text { chart.svg(build, 1400, limit) }

test "in the shared lane, the chain and bad data keep their bars, above the merged one" {
  build = build_from([
    "hog,main,0,9000,", "a,p1,0,6000,", "b,p2,500,7000,", "gen,p3,1000,2000,",
    "early,p4,3000,4000,hog", "link,p5,8000,9800,gen",
  ])
  svg = short_chart(build, 1)
  (picture, painted) = (panel(svg, "Steps by worker"), paint.patches(svg, "Steps by worker"))
  top = top_of(picture, 1)
  expect labels(picture).has("5 other workers") and labels(picture).has("5 steps")
  expect drawn(picture, "merged").map(bar => bar.tip) == ["2 steps in 7s"]
  expect drawn(picture, "chain-step").map(bar => (bar.x, bar.y, bar.width))
    == [(1020.0, top + 3.0, 180.0), (320.0, top + 3.0, 100.0)]
  expect drawn(picture, "queued").map(bar => (bar.x, bar.y, bar.width))
    == [(220.0, top + 19.0, 100.0), (420.0, top + 19.0, 600.0)]
  expect color_at(painted, 370.0, top + 10.0).is_strong_red()
  expect color_at(painted, 520.0, top + 34.0) == paint.color_of(svg, "step", "stroke")
  expect flags(picture).map(flag => (flag.x, flag.y)) == [(520.0, top + 31.0)]
}

test "a long flagged step doesn't hide a shorter bar in the shared lane" {
  needs = each("", "hog")
  build = build_from(["hog,main,0,9800,", "early,p1,0,9000,hog", "a,p2,1000,2000,{needs}"])
  expect drawn(panel(short_chart(build, 1), "Steps by worker"), "step").map(bar => bar.width)
    == [900.0, 100.0]
}

test "with a shared lane, each step shows in its row, in red if it's on the chain" (
  sketches: Sketches,
  has_tiny_steps: Bool,
  more_lanes: Few,
) {
  (build, limit) = (lanes_build(sketches, has_tiny_steps), 1 + more_lanes)
  svg = short_chart(build, limit)
  (picture, painted) = (panel(svg, "Steps by worker"), paint.patches(svg, "Steps by worker"))
  links = chain.find(build)
  var layout = lanes.lay_out(build)
  layout.keep_busiest(limit, Traced(build), BusyTimes(build))

  (on_chain, others) = (drawn(picture, "chain-step"), drawn(picture, "step"))
  merged = merged_step_count(picture)
  expect on_chain.size == links.size and on_chain.size + others.size + merged == build.steps.size
  for id, step in build.steps {
    (top, is_on_chain) = (top_of(picture, layout.row_of[id]), links.any(link => link.step == id))
    if is_on_chain or build.is_flagged(id) {
      (shapes, min_width) = if is_on_chain { (on_chain, 3.0) } else { (others, 1.5) }
      expect shapes.any(shape => {
        shape.tip.starts_with("{step.name} on {step.worker}\n")
          and shape.spans(build, step.start, step.end, min_width)
          and shape.y == top + 3.0
      })
    }

    if build.is_flagged(id) {
      expect flags(picture).any(flag => {
        flag.y == top + 7.0 and flag.tip.starts_with("{step.name} on ")
      })
    }

    if step.start < step.end {
      color = color_at(painted, (x_of(build, step.start) + x_of(build, step.end)) / 2.0, top + 10.0)
      is_shared = not layout.lanes.any(lane => lane.worker == step.worker)
      expect if is_on_chain {
        color.is_strong_red()
      } else {
        // In a worker's own lane, a tiny step on the chain is widened over its neighbors.
        color.is_blue() or (color.is_strong_red() and not is_shared)
      }
    }
  }
}

// Returns 0 for a bar on the chain, 1 for another flagged one, and 2 for the rest.
fn rank_of(class: Str, bar: Drawn) -> Int {
  if class == "chain-step" { 0 } else if bar.tip.contains("\nbad data: ") { 1 } else { 2 }
}

test "in the shared lane, each kind of bar has a row to itself, with its flags" (
  sketches: Sketches,
  has_tiny_steps: Bool,
  has_throwaway_workers: Bool,
) {
  build = Build(lanes_build(sketches, has_tiny_steps).steps.map(step => {
    Step { ..step, worker: if has_throwaway_workers { step.name } else { step.worker } }
  }))

  svg = short_chart(build, 1)
  picture = panel(svg, "Steps by worker")
  [kept, shared] = elements(picture, "<text class='name end'") else return
  top = top_of(picture, 0) + attribute(elements(picture, "<rect class='band'")[0], "height")
  links = chain.find(build)
  var held = Set<Int>()
  for id, step in build.steps {
    if kept.contains(">{step.worker}</text>") { continue }
    held.add(
      if links.any(link => link.step == id) { 0 } else if build.is_flagged(id) { 1 } else { 2 }
    )
  }

  // The lane has just those rows, and its name is in the middle of them.
  ranks = held.keys().sorted()
  expect attribute(shared, "y") == top + F64(12 * ranks.size + 4)
  expect attribute(panel(svg, "Busy workers"), "y") == top + F64(24 * ranks.size + 30)

  for class in ["chain-step", "step", "merged"] {
    for bar in drawn(picture, class).filter(bar => bar.y > top) {
      expect ranks.find(rank_of(class, bar)) is some(row) and bar.y == top + F64(24 * row + 3)
      expect bar.tip.contains("\nbad data: ") == flags(picture).any(flag => flag.marks(bar))
    }
  }
}

test "a lane that's kept has the same bars as before" (sketches: Sketches, has_tiny_steps: Bool) {
  build = lanes_build(sketches, has_tiny_steps)
  (full, short) = (lanes_of(build), panel(short_chart(build, 2), "Steps by worker"))
  before = lanes.lay_out(build)
  var after = copy before
  after.keep_busiest(2, Traced(build), BusyTimes(build))
  for id in after.lanes.flat_map(lane => lane.steps) {
    expect bars_in_row(short, after.row_of[id]) == bars_in_row(full, before.row_of[id])
  }
}

fn bars_in_row(picture: Str, row: Int) -> List<List<Drawn>> {
  ["step", "merged", "chain-step"].map(class => {
    in_row = drawn(picture, class).filter(bar => bar.y == top_of(picture, row) + 3.0)
    in_row.map(bar => Drawn { ..bar, y: 0.0 })
  })
}
