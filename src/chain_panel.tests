import unicode
import ./build { Step }
import ./canvas { Width }
import ./chart
import ./made_up { Brief, Few, Sketch, build_of }
import ./read_back { drawn, labels, named, panel, stands_for }

const heading = "The chain&#39;s other steps"

// A step's name is its number, and then one of `words` up to 12 times.
data Piece { delay: Brief, duration: Brief, word: Few, repeats: Brief }

const words: List<Text> = ["x", " a b", "日本語", " 😀"]

// Each step needs the one before. Any that's at `skewed_at` doesn't wait for it.
fn build_in_line(pieces: [Piece], skewed_at: Brief? = none) -> Build {
  sketches = List.filled_by(pieces.size, at => Sketch {
    worker: 0,
    delay: pieces[at].delay,
    duration: pieces[at].duration,
    needs_back: [0],
    is_skewed: skewed_at == at,
  })

  var steps = copy build_of(sketches, allow_bad_data: true).steps
  for at, piece in pieces {
    steps[at] = Step { ..steps[at], name: "{at}:{words[piece.word].repeat(piece.repeats)}" }
  }

  Build(steps)
}

test "each step on the chain is named once, in order, and with its tooltip" (
  pieces: [Piece; 19],
  more: List<Piece>,
  skewed_at: Brief?,
) {
  build = build_in_line(pieces[..] + more, skewed_at)
  links = chain.find(build)
  picture = chart.svg(build, 1000)  // The names may have a third of this.
  waterfall = panel(picture, "The chain that set")
  row_names = labels(waterfall).filter(text => text.has(':'))
  bars = drawn(waterfall, "chain")
  others = if links.size > 20 { named(panel(picture, heading)) } else { [] }
  expect picture.contains(heading) == (links.size > 20)
  expect row_names.size == min(links.size, 20) and row_names.size + others.size == links.size

  var rows_seen = 0
  for at, link in links {
    name = build.steps[link.step].name
    tip = wording.link_details(build, link).join("\n").replace("\"", "&quot;")
    if row_names.get(rows_seen) is some(shown) and stands_for(shown, name, room: 333) {
      expect bars[rows_seen].tip == tip
      rows_seen += 1
    } else {
      other = others[at - rows_seen]
      expect stands_for(other.text, name, room: 333) and other.tip == tip
    }
  }
}

test "a chain of 21 steps is the shortest that has other steps" {
  size = each(1, 20, 21)
  pieces = List.filled(size, Piece { delay: 0, duration: 1, word: 0, repeats: 0 })
  expect chart.svg(build_in_line(pieces), 1400).contains(heading) == (size == 21)
}

fn expect_names_are_apart(build: Build, width: Width) {
  picture = chart.svg(build, width)
  height = picture.cut_text(` height="`).1?.cut('"').0.to_float() else panic("there's no height")
  section = panel(picture, heading)
  expect picture.ends_with(section)

  names = named(section)
  for at, name in names {
    // The font is 11 pixels high, and its characters are 6.6 wide.
    expect name.width >= 6.6 * F64(unicode.display_width(name.text))
    expect 24.0 <= name.x and name.x + name.width <= F64(width - 24)
    expect read_back.attribute(section, "y") + 16.0 <= name.y <= height - 24.0
    previous = names.get(at - 1) else continue
    if name.y == previous.y {
      expect name.x >= previous.x + previous.width + 3.0 * 6.6
    } else {
      // A line only ends when it's full.
      expect name.y >= previous.y + 16.0
      expect previous.x + previous.width + name.width > F64(width - 60)
    }
  }
}

test "the other steps end the chart, apart and inside it, wherever its lines break" (
  pieces: [Piece; 40],
  more: List<Piece>,
  extra_width: u8,
) {
  expect_names_are_apart(build_in_line(pieces[..] + more), 1000 + Int(extra_width))
}

test "so they do in the widest chart" {
  pieces = List.filled(600, Piece { delay: 0, duration: 1, word: 1, repeats: 12 })
  expect_names_are_apart(build_in_line(pieces), 100_000)
}
