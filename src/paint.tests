// Works out what color a browser shows at a point of a chart.
import ./read_back { attribute }

pub data Color { red: Int, green: Int, blue: Int }

pub fn Color.is_strong_red(self) -> Bool { @red >= 96 and @red > 3 * max(@green, @blue) }
pub fn Color.is_blue(self) -> Bool { @blue >= @red + 40 and @red < @green < @blue }
pub fn Color.lightness(self) -> Int { @red + @green + @blue }

// Returns the value that the chart's style gives to a property of a class.
pub fn style_of(picture: Str, class: Str, property: Str) -> Text? {
  rule = picture.cut_text("\n.{class} \{").1 else panic("{class} has no style")
  value = try rule.cut('}').0.cut_text(" {property}:").1
  value.cut(';').0.trim()
}

// `property` is fill or stroke. A striped fill has the color of its stripes.
pub fn color_of(picture: Str, class: Str, property: Str) -> Color? {
  value = try style_of(picture, class, property)
  if value == "url(#stripes)" { return color_of(picture, "stripe", "fill") }
  hex = value.strip_prefix("#")?.parse_digits(16) else panic("{value} isn't a color")
  (base, stretch) = if value.size == "#rgb".size { (16, 17) } else { (256, 1) }
  Color {
    red: hex / base / base * stretch,
    green: hex / base % base * stretch,
    blue: hex % base * stretch,
  }
}

// A rectangle of one color.
pub data Patch { left: F64, right: F64, top: F64, bottom: F64, color: Color }

// Returns what a panel's rectangles and upright lines paint, in order. Dashes count as solid.
pub fn patches(picture: Str, heading: Str) -> List<Patch> {
  var painted = List<Patch>()
  for element in read_back.panel(picture, heading).split('<') {
    (left, right, top, bottom) = if element.starts_with("rect ") {
      (x, y) = (attribute(element, "x"), attribute(element, "y"))
      (x, x + attribute(element, "width"), y, y + attribute(element, "height"))
    } else if element.starts_with("line ") {
      (from, to) = (attribute(element, "y1"), attribute(element, "y2"))
      (attribute(element, "x1"), attribute(element, "x2"), min(from, to), max(from, to))
    } else {
      continue
    }

    class = element.split('\'').get(1) else panic("{element} has no class")
    if color_of(picture, class, "fill") is some(color) {
      painted.push(Patch { left, right, top, bottom, color })
    }

    color = color_of(picture, class, "stroke") else continue
    reach = (style_of(picture, class, "stroke-width")?.to_float() else 1.0) / 2.0
    outer = Patch {
      left: left - reach,
      right: right + reach,
      top: top - reach,
      bottom: bottom + reach,
      color,
    }

    painted.extend([
      Patch { ..outer, right: left + reach },
      Patch { ..outer, left: right - reach },
      Patch { ..outer, bottom: top + reach },
      Patch { ..outer, top: bottom - reach },
    ])
  }

  painted
}

pub fn color_at(painted: [Patch], x: F64, y: F64) -> Color {
  painted.last_where(
    patch => patch.left <= x <= patch.right and patch.top <= y <= patch.bottom
  )?.color else Color { red: 255, green: 255, blue: 255 }
}
