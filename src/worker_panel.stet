// Draws every step in its worker's lane, with the chain on top.
import ./activity { BusyTimes }
import ./bars { Bar }
import ./build { Build }
import ./canvas { Canvas, Strip }
import ./chain { Link }
import ./lanes { Layout }
import ./traced { Traced }
import ./wording

const row_height = 24
const bar_height = 15
const queue_height = 4

pub fn draw(edit picture: Canvas, traced: Traced, busy_times: BusyTimes, layout: Layout) {
  build = traced.build
  links = traced.links
  picture.heading("Steps by worker")
  picture.axis()
  area = picture.next_strip(layout.row_count * row_height)
  draw_lanes(edit picture, build, busy_times, layout, area)
  picture.grid(area)
  draw_handovers(edit picture, links, layout.row_of, area)

  link_of = Map.of(links, link => (link.step, link))
  all_bars = bars.arrange(traced, layout.row_of, picture.time_scale(), layout.merging_row())
  off_chain = all_bars.filter(bar => traced.kind_of[bar.steps[0]] != :on_chain)
  own_rows = layout.shared_lane?.first_row else layout.row_count
  for bar in off_chain.filter(bar => bar.row < own_rows) {
    draw_bar(edit picture, build, bar, bar_strip(area, bar.row), link: none)
  }

  // Flagged steps can overlap each other in the shared lane, so the briefest go on top.
  shared_bars = off_chain.filter(bar => bar.row >= own_rows)
  for bar in shared_bars.sorted_by(bar => bar.start - bar.end) {
    draw_shared_bar(edit picture, build, bar, bar_strip(area, bar.row))
  }

  for link in links.filter(link => link.queued() > 0) {
    strip = queue_strip(area, layout.row_of[link.step])
    picture.span("queued", link.ready, link.start, strip, wording.link_details(build, link))
  }

  // These come last, and the briefest last of all, so that no longer step can cover one.
  chain_bars = all_bars.filter(bar => traced.kind_of[bar.steps[0]] == :on_chain)
  for bar in chain_bars.sorted_by(bar => bar.start - bar.end) {
    draw_bar(edit picture, build, bar, bar_strip(area, bar.row), link: link_of[bar.steps[0]])
  }

  for id in traced.flagged {
    top = bar_strip(area, layout.row_of[id]).top
    picture.flag(picture.x(build.steps[id].start), top + 4, wording.step_details(build, id))
  }
}

fn lane_strip(area: Strip, first_row: Int, row_count: Int) -> Strip {
  Strip { top: area.top + first_row * row_height, height: row_count * row_height }
}

fn bar_strip(area: Strip, row: Int) -> Strip {
  Strip { top: area.top + row * row_height + 3, height: bar_height }
}

// Queueing goes under the row's bars, so that the steps which held the worker stay in view.
fn queue_strip(area: Strip, row: Int) -> Strip {
  Strip { top: bar_strip(area, row).top + bar_height + 1, height: queue_height }
}

fn draw_lanes(
  edit picture: Canvas,
  build: Build,
  busy_times: BusyTimes,
  layout: Layout,
  area: Strip,
) {
  for index, lane in layout.lanes {
    strip = lane_strip(area, lane.first_row, lane.row_count)
    busy = wording.percentage(busy_times.busy_ms(build, lane.worker), build.length())
    note = "{lane.steps.size.with_noun("step", "steps")}, {busy} busy"
    draw_lane(edit picture, index, strip, lane.worker, note)
  }

  if layout.shared_lane is some(lane) {
    name = lane.worker_count.with_noun("other worker", "other workers")
    note = lane.steps.size.with_noun("step", "steps")
    strip = lane_strip(area, lane.first_row, lane.rows.size)
    draw_lane(edit picture, layout.lanes.size, strip, name, note)
  }
}

// `index` counts the lanes above this one.
fn draw_lane(edit picture: Canvas, index: Int, strip: Strip, name: Str, note: Str) {
  if index % 2 == 0 {
    picture.box("band", canvas.margin, picture.width - 2 * canvas.margin, strip)
  }

  picture.row_name(strip, name)
  picture.label("note end", picture.figures_right(), strip.middle(), note)
}

// Joins each link to the one before it. A long chain has enough of these lines to hide any bar
// that's drawn before them.
fn draw_handovers(edit picture: Canvas, links: [Link], row_of: [Size], area: Strip) {
  for at, link in links {
    from = bar_strip(area, row_of[links[max(at - 1, 0)].step])
    to = queue_strip(area, row_of[link.step])
    picture.vertical_line("handover", link.ready, from.middle(), to.middle())
  }
}

// `link` is the bar's part of the chain, if it has one.
fn draw_bar(edit picture: Canvas, build: Build, bar: Bar, strip: Strip, link: Link?) {
  [id] = bar.steps else {
    tips: List<Text> = [
      "{bar.steps.size.with_commas()} tiny steps in {wording.duration(bar.end - bar.start)}",
      "first: {build.steps[bar.steps[0]].name}",
      "last: {build.steps[bar.steps[bar.steps.size - 1]].name}",
    ]
    return draw_merged(edit picture, bar, strip, tips)
  }

  (class, min_width, name_class, tips) = if link is some(counted) {
    ("chain-step", 3.0, "light", wording.link_details(build, counted))
  } else {
    ("step", 1.5, "", wording.step_details(build, id))
  }

  picture.span(class, bar.start, bar.end, strip, tips, min_width)
  picture.span_name(name_class, bar.start, bar.end, strip, build.steps[id].name)
}

fn draw_shared_bar(edit picture: Canvas, build: Build, bar: Bar, strip: Strip) {
  if bar.steps.size == 1 { return draw_bar(edit picture, build, bar, strip, link: none) }
  tip = "{bar.steps.size.with_commas()} steps in {wording.duration(bar.end - bar.start)}"
  draw_merged(edit picture, bar, strip, [tip])
}

fn draw_merged(edit picture: Canvas, bar: Bar, strip: Strip, tips: [Text]) {
  picture.span("merged", bar.start, bar.end, strip, tips, min_width: 1.0)
}
