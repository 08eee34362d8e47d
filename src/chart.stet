// Puts the chart together.
import ./activity
import ./activity_panel
import ./build { Build, StepId }
import ./canvas { Canvas, Strip, Width }
import ./chain { Link, Totals }
import ./chain_panel
import ./lanes { LaneLimit }
import ./traced { Traced }
import ./wording
import ./worker_panel

const max_warnings = 5

// Each case is named after its class in style.html.
table Key | meaning: Str {
  chain   | "running, on the chain"
  queued  | "queued: ready, but not started"
  blocked | "waiting for prerequisites"
  step    | "running, off the chain"
  merged  | "tiny steps, merged"
}

pub fn svg(build: Build, width: Width, lane_limit: LaneLimit? = none) -> Text {
  traced = Traced(build)
  links = traced.links
  load = activity.measure(build)
  var layout = lanes.lay_out(build)
  if lane_limit is some(limit) { layout.keep_busiest(limit, traced, load.busy_times) }

  // Workers with no lane count too, so that a limit on the lanes doesn't move the plots.
  names = links.map(link => build.steps[link.step].name) + load.busy_times.by_worker.keys()
  var picture = Canvas(build, width, names)
  draw_summary(edit picture, build, links, load.busy_times.by_worker.size)
  draw_bad_data(edit picture, build, traced.flagged)
  draw_legend(edit picture, has_shared_lane: layout.shared_lane is not none)
  chain_panel.draw(edit picture, build, links)
  worker_panel.draw(edit picture, traced, load.busy_times, layout)
  activity_panel.draw(edit picture, build, load)
  chain_panel.draw_other_steps(edit picture, build, links)
  picture.svg()
}

fn draw_summary(edit picture: Canvas, build: Build, links: [Link], worker_count: Int) {
  Totals { queued, running } = chain.totals(links)
  size =
    "{build.steps.size.with_noun("step", "steps")} on {worker_count.with_noun("worker", "workers")}"
  picture.label("title", canvas.margin, 36, "Where the build waited")
  picture.label("lead", canvas.margin, 62, "{size} took {wording.duration(build.length())}.")
  picture.label(
    "lead",
    canvas.margin,
    82,
    "The chain that set the finish time ran for {wording.duration(running)} ({wording.percentage(running, build.length())})"
      + " and queued for {wording.duration(queued)} ({wording.percentage(queued, build.length())}).",
  )
  picture.y = 96
}

// This goes above the panels, since it says how far to trust them.
fn draw_bad_data(edit picture: Canvas, build: Build, flagged: [StepId]) {
  if flagged.is_empty() { return }

  warnings = flagged.flat_map(id => wording.early_starts(build, id))
  var lines = copy warnings.first_items(max_warnings)
  if warnings.size > lines.size {
    lines.push("and {(warnings.size - lines.size).with_commas()} more")
  }

  frame = Strip { top: picture.y + 4, height: 36 + 16 * lines.size }
  picture.box("warning", canvas.margin, picture.width - 2 * canvas.margin, frame)
  title = "Bad data: {flagged.size.with_noun("step", "steps")} started before a prerequisite ended"
  picture.flag(F64(canvas.margin + 16), frame.top + 21, [title])
  picture.label("strong", canvas.margin + 30, frame.top + 16, title)
  picture.y = frame.top + 27
  for line in lines {
    picture.wide_line(canvas.margin + 30, picture.next_strip(16), line)
  }

  picture.y = frame.top + frame.height + 10
}

fn draw_legend(edit picture: Canvas, has_shared_lane: Bool) {
  strip = picture.next_strip(24)
  var left = canvas.margin
  for key in Key.all {
    meaning = if key == :merged and has_shared_lane { "steps, merged" } else { key.meaning }
    picture.box(key.name, left, 18, Strip { top: strip.middle() - 6, height: 12 })
    picture.label("note", left + 24, strip.middle(), meaning)
    left += 44 + meaning.size * 6
  }
}
