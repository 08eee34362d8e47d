import unicode
import ./build { Step, Time }
import ./canvas { Width }
import ./chart
import ./made_up {
  Brief, Few, Sketch, Sketches, build_from, build_of, long_chain, skewed_build, small_build,
}
import ./read_back {
  chain_table, drawn, elements, flags, is_near, labels, named, panel, stands_for, x_of,
}

// Each step has a delay and a duration, and needs the one before. Any that's at `skewed_at` doesn't
// wait for it.
fn build_in_line(times: [(Brief, Brief)], skewed_at: Brief?) -> Build {
  sketches = List.filled_by(times.size, at => {
    (delay, duration) = times[at]
    Sketch { worker: 0, delay, duration, needs_back: [0], is_skewed: skewed_at == at }
  })

  build_of(sketches, allow_bad_data: true)
}

test "the waterfall separates waiting for prerequisites, queueing and running" {
  waterfall = panel(chart.svg(small_build(), 1400), "The chain")
  blocked = drawn(waterfall, "blocked")
  expect blocked.map(bar => (bar.x, bar.width)) == [(220.0, 100.0)]
  expect drawn(waterfall, "queued").map(bar => (bar.x, bar.width)) == [(320.0, 200.0)]
  expect drawn(waterfall, "chain").map(bar => bar.width) == [100.0, 680.0]
  expect waterfall.contains("<path class='queued' d='M320 225H520v12H320Z'/>")
  expect waterfall.contains("<path class='chain' d='M220 225H320v12H220ZM520 225H1200v12H520Z'/>")
  expect chain_table(chart.svg(small_build(), 1400))
    == [["gen", "0", "1,000"], ["link", "2,000", "6,800"], ["total 9,800 ms", "2,000", "7,800"]]
}

test "a long chain lists its longest steps, and still adds up" {
  table = chain_table(chart.svg(long_chain(), 1400))
  expect table[..20] == List.filled_by(20, at => copy ["s{at + 5}", "1", "{at + 5}"][..])
  expect table[20..] == [["5 other steps", "4", "10"], ["total 324 ms", "24", "300"]]
}

test "a tiny step that queued for minutes is among the longest" {
  var rows: List<Text> = ["s0,w,0,1000,"]
  for n in 1..25 { rows.push("s{n},w,{n * 1000},{n * 1000 + 1000},s{n - 1}") }
  rows.push("stamp,w,325000,325002,s24")
  table = chain_table(chart.svg(build_from(rows), 1400))
  expect table[19..21] == [["stamp", "300,000", "2"], ["6 other steps", "0", "6,000"]]
}

test "the waterfall's bar ends where the chain stops counting, and the lane's where the step did" {
  picture = chart.svg(build_from(["a,w1,0,5000,", "b,w2,3000,9800,a"]), 1400)
  expect drawn(panel(picture, "The chain"), "chain").map(bar => (bar.x, bar.width))
    == [(220.0, 300.0), (520.0, 680.0)]
  expect drawn(picture, "chain-step").map(bar => (bar.x, bar.width))
    == [(520.0, 680.0), (220.0, 500.0)]
}

test "a flagged step's tooltip has it waiting for prerequisites until it starts" {
  expect drawn(panel(chart.svg(skewed_build(), 1400), "The chain"), "chain")[2].tip == """
    link on w2
    waited 5.1s for prerequisites, last for stamp
    queued 0s
    ran 4.7s, from 5.1s
    bad data: &quot;link&quot; started 110ms before its prerequisite &quot;stamp&quot; ended
    """
}

// Checks that a shape, which is written as M left top H right … Z for each span, has just these.
fn expect_shape(build: Build, element: Str, times: [(Time, Time)]) {
  pieces = elements(element.cut('\'').0, "M")
  spans = times.filter(((from, to)) => from < to)
  expect pieces.size == spans.size
  for (from, to) in spans {
    expect pieces.any(piece => {
      left = piece.cut(' ').0.to_float() else panic("{piece} has no left edge")
      right = piece.cut('v').0.cut('H').1?.to_float() else panic("{piece} has no right edge")
      is_near(left, x_of(build, from)) and is_near(right, x_of(build, to))
    })
  }
}

fn expect_waterfall_shows_the_chain(build: Build) {
  links = chain.find(build)
  picture = chart.svg(build, 1400)
  (waterfall, table) = (panel(picture, "The chain"), chain_table(picture))

  // A link has its own row unless 20 others are longer, or as long and earlier.
  var listed = List<Link>(), others = List<Link>()
  lengths = links.map(link => link.queued() + link.running())
  for at, link in links {
    ahead = lengths.count(length => length > lengths[at])
      + lengths[..at].count(length => length == lengths[at])
    if ahead < 20 { listed.push(link) } else { others.push(link) }
  }

  running = drawn(waterfall, "chain")
  expect running.size == listed.size
  for at, link in listed {
    name = build.steps[link.step].name
    expect table[at] == [name, link.queued().with_commas(), link.running().with_commas()]
    expect running[at].tip.starts_with("{name} on ")
    expect running[at].spans(build, link.start, link.until, min_width: 2.0)
    for (class, from, to) in [
      ("blocked", build.start, link.ready),
      ("queued", link.ready, link.start),
    ] {
      bars = drawn(waterfall, class).filter(bar => bar.tip == running[at].tip)
      expect bars.size == Int(from < to) and bars.all(bar => bar.spans(build, from, to))
    }
  }

  marks = flags(waterfall)
  flagged = listed.filter(link => build.is_flagged(link.step))
  expect marks.size == flagged.size
  for at, link in flagged { expect is_near(marks[at].x, x_of(build, link.start)) }

  shared_rows = if others.is_empty() { [links][..] } else { [others, links][..] }
  expect table.size == listed.size + shared_rows.size
  for at, row in shared_rows {
    expect table[listed.size + at][1..] == [
      row.sum(link => link.queued()).with_commas(),
      row.sum(link => link.running()).with_commas(),
    ]
    queued_shape = elements(waterfall, "<path class='queued' d='")[at]
    running_shape = elements(waterfall, "<path class='chain' d='")[at]
    expect_shape(build, queued_shape, row.map(link => (link.ready, link.start)))
    expect_shape(build, running_shape, row.map(link => (link.start, link.until)))
  }
}

test "the waterfall draws just what the chain counts" (sketches: Sketches) {
  expect_waterfall_shows_the_chain(build_of(sketches, allow_bad_data: true))
}

test "the waterfall draws just what a chain counts, even if it's too long to list" (
  times: [(Brief, Brief); 19],
  more_times: List<(Brief, Brief)>,
  skewed_at: Brief?,
) {
  expect_waterfall_shows_the_chain(build_in_line(times[..] + more_times, skewed_at))
}

const other_steps = "The chain&#39;s other steps"

// A step's name is its number, and then one of `words` up to 12 times.
data Piece { delay: Brief, duration: Brief, word: Few, repeats: Brief }

const words: List<Text> = ["x", " a b", "日本語", " 😀"]

fn build_of_pieces(pieces: [Piece], skewed_at: Brief? = none) -> Build {
  times = pieces.map(piece => (piece.delay, piece.duration))
  var steps = copy build_in_line(times, skewed_at).steps
  for at, piece in pieces {
    steps[at] = Step { ..steps[at], name: "{at}:{words[piece.word].repeat(piece.repeats)}" }
  }

  Build(steps)
}

test "two tiny steps at the same spot on a long chain are both named" {
  var rows: List<Text> = ["s0,w,0,60000,"]
  for n in 1..20 { rows.push("s{n},w,{n * 60_000},{(n + 1) * 60_000},s{n - 1}") }
  rows.push("write stamp,w,1200000,1200005,s19")
  rows.push("touch done,w,1200005,1200010,write stamp")
  texts = labels(chart.svg(build_from(rows), 1400))
  expect texts.last_items(3) == ["The chain&#39;s other steps", "write stamp", "touch done"]
}

test "each step on the chain is named once, in order, and with its tooltip" (
  pieces: [Piece; 19],
  more: List<Piece>,
  skewed_at: Brief?,
) {
  build = build_of_pieces(pieces[..] + more, skewed_at)
  links = chain.find(build)
  picture = chart.svg(build, 1000)  // The names may have a third of this.
  waterfall = panel(picture, "The chain that set")
  row_names = labels(waterfall).filter(text => text.has(':'))
  bars = drawn(waterfall, "chain")
  others = if links.size > 20 { named(panel(picture, other_steps)) } else { [] }
  expect picture.contains(other_steps) == (links.size > 20)
  expect row_names.size == min(links.size, 20) and row_names.size + others.size == links.size

  var rows_seen = 0
  for at, link in links {
    name = build.steps[link.step].name
    tip = wording.link_details(build, link).join("\n").replace("\"", "&quot;")
    if row_names.get(rows_seen) is some(shown) and stands_for(shown, name, room: 333) {
      expect bars[rows_seen].tip == tip
      rows_seen += 1
    } else {
      other = others[at - rows_seen]
      expect stands_for(other.text, name, room: 333) and other.tip == tip
    }
  }
}

test "a chain of 21 steps is the shortest that has other steps" {
  size = each(1, 20, 21)
  pieces = List.filled(size, Piece { delay: 0, duration: 1, word: 0, repeats: 0 })
  expect chart.svg(build_of_pieces(pieces), 1400).contains(other_steps) == (size == 21)
}

fn expect_names_are_apart(build: Build, width: Width) {
  picture = chart.svg(build, width)
  height = picture.cut_text(` height="`).1?.cut('"').0.to_float() else panic("there's no height")
  section = panel(picture, other_steps)
  expect picture.ends_with(section)

  names = named(section)
  for at, name in names {
    // The font is 11 pixels high, and its characters are 6.6 wide.
    expect name.width >= 6.6 * F64(unicode.display_width(name.text))
    expect 24.0 <= name.x and name.x + name.width <= F64(width - 24)
    expect read_back.attribute(section, "y") + 16.0 <= name.y <= height - 24.0
    previous = names.get(at - 1) else continue
    if name.y == previous.y {
      expect name.x >= previous.x + previous.width + 3.0 * 6.6
    } else {
      // A line only ends when it's full.
      expect name.y >= previous.y + 16.0
      expect previous.x + previous.width + name.width > F64(width - 60)
    }
  }
}

test "the other steps end the chart, apart and inside it, wherever its lines break" (
  pieces: [Piece; 40],
  more: List<Piece>,
  extra_width: u8,
) {
  expect_names_are_apart(build_of_pieces(pieces[..] + more), 1000 + Int(extra_width))
}

test "the other steps are apart and inside the widest chart" {
  pieces = List.filled(600, Piece { delay: 0, duration: 1, word: 1, repeats: 12 })
  expect_names_are_apart(build_of_pieces(pieces), 100_000)
}
