// Reads shapes and labels back from a chart's SVG.
import unicode
import ./build { Build }

// A rectangle that has a tooltip, as it's read back from the SVG.
pub data Drawn { x: F64, y: F64, width: F64, tip: Text }

// Returns what follows each `opening`, up to the next one.
pub fn elements(markup: Str, opening: Str) -> List<Str> { markup.split_text(opening).list()[1..] }

pub fn attribute(element: Str, name: Str) -> F64 {
  rest = element.cut_text(" {name}='").1 else panic("there's no {name} in {element}")
  rest.cut('\'').0.to_float() else panic("{name} isn't a number in {element}")
}

// Returns what follows a heading, up to the next one.
pub fn panel(picture: Str, heading: Str) -> Str {
  picture.split_text("<text class='heading'").first_where(part => part.lines()[0].contains(heading))
    else panic("there's no panel called {heading}")
}

pub fn drawn(markup: Str, class: Str) -> List<Drawn> {
  elements(markup, "<rect class='{class}'").map(element => Drawn {
    x: attribute(element, "x"),
    y: attribute(element, "y"),
    width: attribute(element, "width"),
    tip: tip_of(element),
  })
}

// Where a time belongs in a chart that's 1400 pixels wide.
pub fn x_of(build: Build, time: Int) -> F64 {
  220.0 + F64((time - build.start) * 980) / F64(max(build.finish - build.start, 1))
}

// The SVG's numbers are rounded to two places.
pub fn is_near(written: F64, exact: F64) -> Bool { (written - exact).abs() <= 0.00501 }

pub fn Drawn.spans(self, build: Build, from: Int, to: Int, min_width: F64 = 0.0) -> Bool {
  is_near(@x, x_of(build, from))
    and is_near(@width, max(x_of(build, to) - x_of(build, from), min_width))
}

// A mark for bad data, which points at (x, y).
pub data Flag { x: F64, y: F64, tip: Text }

pub fn flags(markup: Str) -> List<Flag> {
  elements(markup, "<path class='flag'").map(element => {
    point = element.strip_prefix(" d='M")?.cut('l').0 else panic("there's no path in {element}")
    [x, y] = point.split(' ').map(word => word.to_float() else panic("{word} isn't a number"))
      else panic("{point} isn't a point")
    expect point == "{x} {y}"
    Flag { x, y, tip: tip_of(element) }
  })
}

// Whether the flag points at the start of the bar, and is about the same step.
pub fn Flag.marks(self, bar: Drawn) -> Bool {
  @x == bar.x and @y == bar.y + 4.0 and @tip.starts_with("{bar.tip.lines()[0]}\n")
}

// Returns the text of each label, in order.
pub fn labels(markup: Str) -> List<Text> {
  elements(markup, "<text ").map(element => text_of(element))
}

// Returns the names and figures in a chart's waterfall, row by row.
pub fn chain_table(picture: Str) -> List<List<Text>> {
  cells = elements(panel(picture, "The chain"), "<text class='name").map(cell => text_of(cell))
  cells.chunks(3).list().map(row => copy row)
}

// A name has to be shown whole if it fits in `room` pixels left of the plots, and otherwise has to
// fill them. A character takes 6.7 pixels, and the margins take 32.
pub fn stands_for(shown: Str, name: Str, room: Int) -> Bool {
  columns = (room - 32) * 10 / 67
  if unicode.display_width(name) <= columns { return shown == name }
  (head, some(tail)) = shown.cut_text("…") else return false
  name.starts_with(head)
    and name.ends_with(tail)
    and columns - 1 <= unicode.display_width(shown) <= columns
}

// A label that has a tooltip, and a width that doesn't depend on the font.
pub data Named { x: F64, y: F64, width: F64, text: Text, tip: Text }

pub fn named(markup: Str) -> List<Named> {
  elements(markup, "<text class='name'").map(element => Named {
    x: attribute(element, "x"),
    y: attribute(element, "y"),
    width: attribute(element, "textLength"),
    text: text_of(element),
    tip: tip_of(element),
  })
}

fn text_of(element: Str) -> Text {
  element.cut('<').0.cut('>').1 else panic("there's no text in {element}")
}

fn tip_of(element: Str) -> Text {
  element.cut_text("</title>").0.cut_text("<title>").1 else panic("there's no tooltip")
}
