// Plots the busy workers against the waiting steps. There can be a dozen of one and thousands of
// the other, so each plot has its own scale.
import ./activity { Activity }
import ./build { Build }
import ./canvas { Canvas }
import ./level { Level }

const plot_height = 64

// One step that waits alone has to show, even on a scale of thousands.
const least_height = 2.0

type Direction = up | down

// `scale` is the count that fills the plot's height.
data Plot { class: Str, name: Str, level: read Level, scale: Int, direction: Direction }

pub fn draw(edit picture: Canvas, build: Build, load: Activity) {
  picture.heading("Busy workers against waiting steps")

  // The first two share a baseline, so that a queue beside idle workers stands out.
  draw_plot(edit picture, build, Plot {
    class: "busy",
    name: "busy workers",
    level: load.busy_workers,
    scale: load.workers_in_use.peak(),
    direction: :up,
  })

  draw_plot(edit picture, build, Plot {
    class: "queued",
    name: "steps queued",
    level: load.queued_steps,
    scale: load.queued_steps.peak(),
    direction: :down,
  })

  picture.y += 14
  draw_plot(edit picture, build, Plot {
    class: "blocked",
    name: "steps waiting for prerequisites",
    level: load.blocked_steps,
    scale: load.blocked_steps.peak(),
    direction: :up,
  })

  picture.axis()
}

fn draw_plot(edit picture: Canvas, build: Build, plot: Plot) {
  strip = picture.next_strip(plot_height)
  bottom = strip.top + strip.height
  (baseline, far_edge) = match plot.direction {
    :up => (bottom, strip.top)
    :down => (strip.top, bottom)
  }

  picture.box("band", picture.plot_left, picture.plot_width(), strip)
  picture.grid(strip)
  picture.label("end", picture.names_right(), strip.middle(), plot.name)
  if plot.direction is :up {
    picture.label("note end", picture.names_right(), baseline, "0")
  }

  peak = plot.level.peak()
  if peak == 0 {
    return picture.label("note end", picture.figures_right(), strip.middle(), "none")
  }

  mean = average(plot.level, build.start, build.finish).to_fixed(1).with_commas()
  picture.label(
    "note end",
    picture.names_right(),
    far_edge + 5 * (baseline - far_edge).sign(),
    plot.scale.with_commas(),
  )
  picture.label(
    "note end",
    picture.figures_right(),
    strip.middle() - 7,
    "peak {peak.with_commas()}",
  )
  picture.label("note end", picture.figures_right(), strip.middle() + 7, "average {mean}")
  path = outline(picture, build, plot, baseline)
  picture.add("<path class='{plot.class}' d='{path}'/>")
}

fn average(level: Level, from: Int, to: Int) -> F64 {
  require from < to

  F64(level.total(from, to)) / F64(to - from)
}

// Traces the level's average over each pixel, or over each millisecond if those are wider.
fn outline(picture: Canvas, build: Build, plot: Plot, baseline: Int) -> Text {
  columns = min(picture.plot_width(), build.length())
  var path = "M{picture.plot_left} {baseline}", from = build.start, last_y = "{baseline}"
  for column in 1..=columns {
    to = build.start + Int(i128(build.length()) * column / columns)
    count = average(plot.level, from, to)
    height = max(count * F64(plot_height) / F64(plot.scale), min(count, 1.0) * least_height)
    y = canvas.number(F64(baseline) + if plot.direction is :up { -height } else { height })
    if y != last_y { path.add("H{canvas.number(picture.x(from))}V{y}") }
    last_y = y
    from = to
  }

  path + "H{picture.plot_right()}V{baseline}Z"
}
