// An SVG picture whose panels are stacked from the top, and share one time axis.
import markup
import printf
import unicode
import ./build { Build }
import ./wording

const max_width = 100_000

// The least width leaves room for the headings and the legend.
pub type Width = Int where 1000 <= it <= max_width

pub const margin = 24
const least_plot_left = 220
const name_gap = 8  // between a row's name and its plot
const right_gutter = 200

const style: Html = embed "style.html"

// The width of a character in the style's `name` class, which is monospaced.
const name_char_width = 6.7

const tag_line_height = 22
const tag_padding = 6
const tag_gap = 12

// So many milliseconds are drawn across so many pixels.
pub data TimeScale { ms: Size, pixels: Size } where ms > 0 and pixels > 0

// Returns the shortest time that's at least `width` pixels wide.
pub fn TimeScale.ms_to_fill(self, width: Int) -> Int { (width * @ms).ceil_div(@pixels) }

pub type Canvas {
  pub readonly width: Width,
  pub readonly plot_left: Int,
  pub y: Int = 0,  // where the next panel begins
  start: Int,
  length: Int,
  parts: List<Html> = [],
}

// The plots leave room for the longest of `names`, up to a third of the width.
pub fn Canvas.new(build: Build, width: Width, names: [Text] = []) -> Canvas {
  longest = names.map(name => unicode.display_width(printf.replace_control_chars(name))).max()
  plot_left = (margin + pixels_for(longest else 0) + name_gap).clamp(least_plot_left, width / 3)

  // A build that took no time still needs an axis.
  Canvas { width, plot_left, start: build.start, length: max(build.length(), 1) }
}

pub fn Canvas.plot_right(self) -> Int { @width - right_gutter }
pub fn Canvas.figures_right(self) -> Int { @width - margin - 6 }
pub fn Canvas.plot_width(self) -> Int { @plot_right() - @plot_left }
pub fn Canvas.names_right(self) -> Int { @plot_left - name_gap }
pub fn Canvas.time_scale(self) -> TimeScale { TimeScale { ms: @length, pixels: @plot_width() } }

pub fn Canvas.x(self, time: Int) -> F64 {
  F64(@plot_left) + F64(time - @start) / F64(@length) * F64(@plot_width())
}

pub fn number(value: F64) -> Text { value.to_fixed(2).without_trailing_zeros() }

// A vertical extent, in pixels.
pub data Strip { top: Int, height: Int }

pub fn Strip.middle(self) -> Int { @top + @height / 2 }

pub fn Canvas.add(edit self, take part: Html) { @parts.push(part) }

pub fn Canvas.box(edit self, class: Str, left: Int, width: Int, strip: Strip) {
  @add("<rect class='{class}' x='{left}' y='{strip.top}' width='{width}' height='{strip.height}'/>")
}

// Draws a span of time, at least `min_width` wide however brief it was. Each of `tips` is a line
// of its tooltip.
pub fn Canvas.span(
  edit self,
  class: Str,
  from: Int,
  to: Int,
  strip: Strip,
  tips: [Text],
  min_width: F64 = 0.0,
) {
  x = number(@x(from))
  width = number(max(@x(to) - @x(from), min_width))
  @add(
    "<rect class='{class}' x='{x}' y='{strip.top}' width='{width}' height='{strip.height}'>{tooltip(tips)}</rect>"
  )
}

// Draws many spans as one shape, with no tooltips, which is far lighter for a browser.
pub fn Canvas.spans(edit self, class: Str, times: [(Int, Int)], strip: Strip) {
  var path = ""
  for (from, to) in times {
    (left, right) = (number(@x(from)), number(@x(to)))
    if left != right {
      path.add("M{left} {strip.top}H{right}v{strip.height}H{left}Z")
    }
  }

  @add("<path class='{class}' d='{path}'/>")
}

// Draws the mark for bad data, a triangle that points down at (x, y).
pub fn Canvas.flag(edit self, x: F64, y: Int, tips: [Text]) {
  @add("<path class='flag' d='M{number(x)} {y}l-6 -10h12Z'>{tooltip(tips)}</path>")
}

fn tooltip(lines: [Text]) -> Html {
  "<title>{lines.map(line => printf.replace_control_chars(line)).join("\n")}</title>"
}

pub fn Canvas.vertical_line(edit self, class: Str, time: Int, from_y: Int, to_y: Int) {
  x = number(@x(time))
  @add("<line class='{class}' x1='{x}' x2='{x}' y1='{from_y}' y2='{to_y}'/>")
}

// The text is centered on `y`.
pub fn Canvas.label(edit self, class: Str, x: Int, y: Int, text: Str) {
  @add("<text class='{class}' x='{x}' y='{y + 4}'>{printf.replace_control_chars(text)}</text>")
}

// Names a row, to the left of the plot.
pub fn Canvas.row_name(edit self, strip: Strip, name: Str) {
  @label("name end", @names_right(), strip.middle(), @short_name(name))
}

// Writes a name on a span, if enough of it fits to be useful.
pub fn Canvas.span_name(edit self, class: Str, from: Int, to: Int, strip: Strip, name: Str) {
  columns = columns_in(@x(to) - @x(from) - 8.0)
  if columns < min(unicode.display_width(name), 12) { return }
  left = @x(from).to_int_clamped(0, @width) + 4
  @label("name inside {class}", left, strip.middle(), shortened(name, columns))
}

// Writes a line that may be as wide as the picture.
pub fn Canvas.wide_line(edit self, left: Int, strip: Strip, text: Str) {
  @label("name", left, strip.middle(), shortened(text, columns_in(F64(@figures_right() - left))))
}

// A name, and the lines of its tooltip.
pub data Tag { name: Text, tips: List<Text> }

// Writes the names from left to right, on as many lines as they need. Each is on a patch of its
// own, since names have spaces.
pub fn Canvas.tags(edit self, tags: [Tag]) {
  var left = margin, line = @next_strip(tag_line_height)
  for tag in tags {
    name = @short_name(tag.name)
    name_width = pixels_for(max(unicode.display_width(name), 1))
    width = name_width + 2 * tag_padding
    if left + width > @width - margin {
      left = margin
      line = @next_strip(tag_line_height)
    }

    @box("band", left, width, Strip { top: line.top + 2, height: line.height - 4 })

    // textLength holds a name to its room, even if the reader's font has wider characters. It
    // would stretch a name whose spaces had been collapsed, so they're preserved.
    @add(
      "<text class='name' x='{left + tag_padding}' y='{line.middle() + 4}' textLength='{name_width}' lengthAdjust='spacingAndGlyphs' xml:space='preserve'>{name}{tooltip(tag.tips)}</text>"
    )
    left += width + tag_gap
  }
}

// Shortens a name to fit to the left of the plot.
fn Canvas.short_name(self, name: Str) -> Text {
  shortened(name, columns_in(F64(@names_right() - margin)))
}

fn pixels_for(columns: Int) -> Int {
  (F64(columns) * name_char_width).ceil().to_int() else panic("a name has few columns")
}

fn columns_in(pixels: F64) -> Int { (pixels / name_char_width).to_int_clamped(0, max_width) }

// Cuts out the middle, since steps' names tend to differ at both ends.
fn shortened(name: Str, columns: Int) -> Text {
  shown = printf.replace_control_chars(name)
  if unicode.display_width(shown) <= columns { return shown }
  head = unicode.truncate(shown, columns / 2)
  head + unicode.truncate_start(shown, columns - unicode.display_width(head), ellipsis: "")
}

// Begins a panel.
pub fn Canvas.heading(edit self, text: Str) {
  @label("heading", margin, @y + 26, text)
  @y += 40
}

// Takes the next `height` pixels.
pub fn Canvas.next_strip(edit self, height: Int) -> Strip {
  @y += height
  Strip { top: @y - height, height }
}

// Round times, from the build's start, that are far enough apart to be labeled.
fn Canvas.ticks(self) -> List<Int> {
  interval = round_interval(@length.ceil_div(@plot_width() / 90))
  List.filled_by(@length / interval + 1, n => n * interval)
}

fn round_interval(at_least_ms: Int) -> Int {
  for unit in [1, 10, 100] {
    for count in [1, 2, 5] {
      if unit * count >= at_least_ms { return unit * count }
    }
  }

  for unit in [1000, 60_000] {
    for count in [1, 2, 5, 10, 15, 30] {
      if unit * count >= at_least_ms { return unit * count }
    }
  }

  var interval = 3_600_000
  while interval < at_least_ms { interval *= 2 }
  interval
}

pub fn Canvas.grid(edit self, strip: Strip) {
  for tick in @ticks() {
    @vertical_line("grid", @start + tick, strip.top, strip.top + strip.height)
  }
}

pub fn Canvas.axis(edit self) {
  strip = @next_strip(20)
  for tick in @ticks() {
    x = @x(@start + tick).to_int_clamped(0, @width)
    @label("note middle", x, strip.middle(), wording.duration(tick))
  }
}

pub fn Canvas.svg(self) -> Text {
  height = @y + margin
  var lines = List<Html>()
  for part in @parts { lines.push("{part}\n") }
  picture: Html = """
    <svg xmlns="http://www.w3.org/2000/svg" width="{@width}" height="{height}" viewBox="0 0 {@width} {height}">
    {style}<pattern id="stripes" width="4" height="4" patternUnits="userSpaceOnUse" patternTransform="rotate(45)">
    <rect class="between-stripes" width="4" height="4"/><rect class="stripe" width="1.5" height="4"/>
    </pattern>
    <rect class="paper" width="100%" height="100%"/>
    {lines}</svg>

    """
  picture.xml()
}
