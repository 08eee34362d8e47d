// Tests of the summary, the warnings and the legend, and of what spans several panels. Each panel
// has a file for its own.
import unicode
import ./build { Step }
import ./chain_report
import ./made_up { Few, Sketches, build_from, build_of, skewed_build, small_build }
import ./paint { color_of, style_of }
import ./read_back {
  attribute, chain_table, drawn, elements, flags, is_near, labels, panel, stands_for,
}

test "the summary splits the build's length" {
  picture = svg(small_build(), 1400)
  expect picture.contains("5 steps on 2 workers took 9.8s.")
  expect picture.contains("ran for 7.8s (80%) and queued for 2s (20%).")
}

test "bad data is named at the top, and marked where the step starts" {
  picture = svg(build_from(["a,w1,0,5000,", "b,w2,4990,9800,a"]), 1400)
  expect picture.contains(">Bad data: 1 step started before a prerequisite ended<")
  expect picture.contains(
    ">&quot;b&quot; started 10ms before its prerequisite &quot;a&quot; ended<"
  )
  expect flags(panel(picture, "The chain")).map(flag => flag.x) == [719.0]
  expect flags(panel(picture, "Steps by worker")).map(flag => flag.x) == [719.0]
}

test "a flood of bad data is counted" {
  rows = List.filled_by(8, n => "s{n},w{n},{n},100,a") + ["a,w,0,50,"]
  picture = svg(build_from(rows), 1400)
  expect picture.contains(">Bad data: 8 steps started") and picture.contains(">and 3 more<")
}

test "the first five cases are named, even if they're all one step's" {
  rows = List.filled_by(6, n => "s{n},w{n},{n},{100 + n},") + ["b,w,90,200,s0;s1;s2;s3;s4;s5"]
  picture = svg(build_from(rows), 1400)
  expect picture.contains(">Bad data: 1 step started") and picture.contains(">and 1 more<")
  for n in 0..6 {
    sentence = "&quot;b&quot; started {10 + n}ms before its prerequisite &quot;s{n}&quot; ended"
    expect picture.contains(">{sentence}<") == (n < 5)
    expect drawn(picture, "chain-step").any(bar => bar.tip.contains("\nbad data: {sentence}"))
  }
}

test "just the steps that started early are marked" (sketches: Sketches) {
  build = build_of(sketches, allow_bad_data: true)
  early = build.steps.filter(step => step.needs.any(need => step.start < build.steps[need].end))
  picture = svg(build, 1000)
  marks = flags(panel(picture, "Steps by worker"))
  expect marks.size == early.size and picture.contains("Bad data") == (early.size > 0)
  for at, step in early { expect marks[at].tip.starts_with("{step.name} on ") }
}

test "a step that counts nothing is listed, and highlighted at its recorded time" {
  build = build_from(["a,w1,0,10,", "b,w1,5000,5010,", "stamp,w1,5010,5020,a", "c,w2,5,9800,stamp"])
  expect chain_table(svg(build, 1400))
    == [["a", "0", "5"], ["stamp", "0", "0"], ["c", "0", "9,795"], ["total 9,800 ms", "0", "9,800"]]
  lanes = panel(svg(build, 1400), "Steps by worker")
  stamps = drawn(lanes, "chain-step").filter(bar => bar.tip.starts_with("stamp on w1"))
  expect stamps.map(bar => (bar.x, bar.width)) == [(721.0, 3.0)]
  expect drawn(lanes, "merged").is_empty() and drawn(lanes, "queued").is_empty()
}

test "queueing that's cut short is drawn as it's counted, and its tooltip has both figures" {
  picture = svg(skewed_build(), 1400)
  expect picture.contains("ran for 9.7s (99%) and queued for 100ms (1%).")
  tip = """
    stamp on w1
    waited 5s for prerequisites, last for compile
    queued 200ms
    ran 10ms, from 5.2s
    counted on the chain: queued 100ms, ran 0s
    """
  for heading in ["The chain", "Steps by worker"] {
    expect drawn(panel(picture, heading), "queued").map(bar => (bar.x, bar.width, bar.tip[..]))
      == [(720.0, 10.0, tip)]
  }

  expect drawn(picture, "chain-step").any(bar => bar.x == 740.0 and bar.tip == tip)
}

test "the chart's figures are the ones that the chain command prints" (sketches: Sketches) {
  build = build_of(sketches, allow_bad_data: true)
  picture = svg(build, 1400)
  table = chain_table(picture)
  bars = drawn(panel(picture, "The chain"), "chain") + drawn(picture, "chain-step")
  for line in chain_report.text(build).lines()[3..] {
    [label, queued, _, running, ..] = line.words().list() else panic("the table has a total")
    (queued_time, running_time) = (duration_in(queued), duration_in(running))
    if label == "total" {
      expect table[table.size - 1][1..] == [queued, running]
      expect picture.contains("ran for {running_time} (")
      expect picture.contains("and queued for {queued_time} (")
      break
    }

    name = line.words().list()[5]
    expect table.all(row => row[0] != name or row[1..] == [queued, running])
    expect bars.any(bar => bar.tip.starts_with("{name} on "))
    for bar in bars.filter(bar => bar.tip.starts_with("{name} on ")) {
      is_as_recorded = bar.tip.contains("\nqueued {queued_time}\nran {running_time}, from")
      expect bar.tip.cut_text("\ncounted on the chain: ").1
        == if is_as_recorded { none } else { "queued {queued_time}, ran {running_time}" }
    }
  }
}

fn duration_in(cell: Str) -> Text {
  wording.duration(cell.replace(",", "").to_int() else panic("{cell} isn't a number"))
}

// The examples' builds begin at 0, but a real log's seldom does.
test "the zero of the log's clock makes no difference" (sketches: Sketches, days: i16) {
  build = build_of(sketches, allow_bad_data: true)
  shift = Int(days) * 86_400_000 - build.start
  moved = Build(build.steps.map(step => Step {
    ..step,
    start: step.start + shift,
    end: step.end + shift,
  }))

  expect svg(moved, 1400) == svg(build, 1400)
  expect chain_report.text(moved) == chain_report.text(build)
}

// Where shapes crowd together, their outlines are all that's left to see.
test "no shape has an outline that's paler than it is" {
  picture = svg(each(small_build(), skewed_build()), 1400)
  for opening in ["<rect class='", "<path class='"] {
    for element in elements(picture, opening) {
      class = element.cut('\'').0
      fill = color_of(picture, class, "fill") else panic("{class} has no fill")
      outline = color_of(picture, class, "stroke") else continue
      expect outline.lightness() <= fill.lightness()
    }
  }
}

test "the legend gives the fill of each kind of bar, and no two are the same" {
  picture = svg(small_build(), 1400)
  (top, some(panels)) = picture.cut_text("<text class='heading'") else panic("there are no panels")
  var legend = Map<Text, Text>()
  for entry in top.split_text("<rect class='") {
    if entry.contains("<text class='note'") {
      legend[labels(entry)[0]] =
        style_of(picture, entry.cut('\'').0, "fill") else panic("a key has no fill")
    }
  }

  expect Set.of(legend.values()).size == 5
  for (meaning, class) in [
    ("running, on the chain", "chain"),
    ("running, on the chain", "chain-step"),
    ("queued: ready, but not started", "queued"),
    ("waiting for prerequisites", "blocked"),
    ("running, off the chain", "step"),
    ("tiny steps, merged", "merged"),
  ] {
    expect panels.contains("<rect class='{class}'")
    expect style_of(picture, class, "fill") == legend[meaning]
  }
}

test "a limit on the lanes changes just them and the legend, and only if some don't fit" (
  sketches: Sketches,
  more_lanes: Few,
) {
  (build, limit) = (build_of(sketches, allow_bad_data: true), 1 + more_lanes)
  (full, short) = (svg(build, 1400), svg(build, 1400, limit))
  if Set.of(build.steps.map(step => step.worker)).size <= limit {
    expect short == full
    return
  }

  expect panel(short, "Steps by worker").count("<text class='name end'") == limit + 1
  expect above_lanes(short) == above_lanes(full).replace(">tiny steps, merged<", ">steps, merged<")
  expect labels(below_lanes(short)) == labels(below_lanes(full))
}

// This leaves out the first line, which has the picture's height.
fn above_lanes(picture: Str) -> Str {
  picture.cut_text("Steps by worker").0.cut('\n').1 else panic("there's only one line")
}

fn below_lanes(picture: Str) -> Str {
  picture.cut_text("Busy workers against").1 else panic("there are no plots")
}

// What's added to a name: one of `letters`, so many times.
data Suffix { letter: Few, repeats: Repeats }
type Repeats = Int where 0 <= it <= 100

const letters: List<Text> = ["x", "日", "😀", "\u{1}"]

fn Suffix.text(self) -> Text { letters[@letter].repeat(@repeats) }

fn as_shown(name: Str) -> Text { name.replace("\u{1}", "\u{fffd}") }

// Checks the names left of a panel's plot against the first of `names`.
fn expect_row_names(markup: Str, names: [Text], room: Int) {
  shown =
    labels(markup.lines().filter(line => line.contains("'name end' x='{room - 8}'")).join("\n"))
  expect shown.size >= names.size
  for at, name in names { expect stands_for(shown[at], as_shown(name), room) }
}

fn expect_room_fits_the_names(build: Build, width: Width, lane_limit: LaneLimit?) {
  links = chain.find(build)
  on_chain = links.map(link => build.steps[link.step].name)
  longest = (on_chain + build.steps.map(step => step.worker))
      .map(name => unicode.display_width(as_shown(name)))
      .max()
    else panic("there are steps")
  room = (32 + (longest * 67).ceil_div(10)).clamp(220, width / 3)

  picture = svg(build, width, lane_limit)
  if links.size <= 20 {
    expect_row_names(panel(picture, "The chain"), on_chain, room)
  }

  workers = lanes.lay_out(build).lanes.map(lane => lane.worker)
  if lane_limit is none {
    expect_row_names(panel(picture, "Steps by worker"), workers, room)
  }

  // Every panel's time runs from there to the same right edge as ever.
  for heading in ["The chain", "Steps by worker", "Busy workers"] {
    expect attribute(elements(panel(picture, heading), "<line class='grid'")[0], "x1") == F64(room)
  }

  for plot in elements(panel(picture, "Busy workers"), "<rect class='band'") {
    expect (attribute(plot, "x"), attribute(plot, "width")) == (F64(room), F64(width - 200 - room))
    expect attribute(elements(plot, "<text")[0], "x") == F64(room - 8)
    outline = plot.cut_text(" d='").1 else continue
    expect outline.starts_with("M{room} ") and outline.contains("H{width - 200}V")
  }

  ms_per_pixel = F64(max(build.length(), 1)) / F64(width - 200 - room)
  for link in links {
    step = build.steps[link.step]
    expect drawn(picture, "chain-step").any(bar => {
      bar.tip.starts_with("{as_shown(step.name)} on ")
        and is_near(bar.x, F64(room) + F64(step.start - build.start) / ms_per_pixel)
    })
  }
}

test "the room left of the plots fits the chain's and the workers' names, up to a third" (
  sketches: Sketches,
  step_suffixes: [Suffix; 3],
  worker_suffixes: [Suffix; 2],
  extra_width: u8,
  has_shared_lane: Bool,
) {
  var steps = copy build_of(sketches, allow_bad_data: true).steps
  for id, sketch in sketches {
    steps[id] = Step {
      ..steps[id],
      name: "s{id}{step_suffixes[id % 3].text()}",
      worker: "w{sketch.worker}{worker_suffixes[sketch.worker % 2].text()}",
    }
  }

  lane_limit: LaneLimit? = if has_shared_lane { 1 } else { none }
  expect_room_fits_the_names(Build(steps), 1000 + 9 * Int(extra_width), lane_limit)
}

test "the room is right for a name that just fits or just doesn't, at the least or greatest width" {
  name = "x".repeat(each(28, 29, 44, 45, 4970, 4971))
  rows = each(
    ["{name},w,0,9,", "b,w,0,1,"],  // on the chain
    ["a,w,0,9,", "{name},w,0,1,"],  // off it
    ["a,w,0,9,", "b,{name},0,1,"],  // a worker that may have no lane
  )
  lane_limit: LaneLimit? = if each(true, false) { 1 } else { none }
  expect_room_fits_the_names(build_from(rows), each(1000, 100_000), lane_limit)
}
