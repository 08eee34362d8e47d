// Draws every step in its worker's lane, with the chain on top.
import ./activity { BusyTimes }
import ./bars { Bar }
import ./build { Build }
import ./canvas { Canvas, Strip, TimeScale }
import ./chain { Link }
import ./lanes { Layout }
import ./traced { Traced }
import ./wording

const row_height = 24
const bar_height = 15
const queue_height = 4

// The bars that are painted together, each in the order that they're painted.
data Layers { own_lanes: List<Bar> = [], shared_lane: List<Bar> = [], chain: List<Bar> = [] }

// Which of those a bar is in.
type Layer = own_lanes | shared_lane | chain(Link)

// Each part is painted over those before it.
pub fn draw(edit picture: Canvas, traced: Traced, busy_times: BusyTimes, layout: Layout) {
  build = traced.build
  layers = arrange_in_layers(traced, layout, picture.time_scale())

  picture.heading("Steps by worker")
  picture.axis()
  area = picture.next_strip(layout.row_count * row_height)
  draw_lanes(edit picture, build, busy_times, layout, area)
  picture.grid(area)
  draw_handovers(edit picture, traced.links, layout.row_of, area)
  for bar in layers.own_lanes { draw_bar(edit picture, build, bar, :own_lanes, area) }
  for bar in layers.shared_lane { draw_bar(edit picture, build, bar, :shared_lane, area) }
  draw_queueing(edit picture, traced, layout.row_of, area)
  draw_chain_bars(edit picture, traced, layers.chain, area)
  draw_flags(edit picture, traced, layout.row_of, area)
}

fn arrange_in_layers(traced: Traced, layout: Layout, scale: TimeScale) -> Layers {
  is_shared = layout.which_are_shared()
  var layers = Layers {}
  for bar in take bars.arrange(traced, layout.row_of, scale, layout.merging_row()) {
    id = bar.steps[0]
    if traced.kind_of[id] == :on_chain {
      layers.chain.push(bar)
    } else if is_shared[id] {
      layers.shared_lane.push(bar)
    } else {
      layers.own_lanes.push(bar)
    }
  }

  // Flagged steps can overlap in the shared lane, and a tiny step on the chain is widened over its
  // neighbors. The briefest come last, so that no longer step can cover one.
  layers.shared_lane.sort_by(bar => bar.start - bar.end)
  layers.chain.sort_by(bar => bar.start - bar.end)
  layers
}

fn lane_strip(area: Strip, first_row: Int, row_count: Int) -> Strip {
  Strip { top: area.top + first_row * row_height, height: row_count * row_height }
}

fn bar_strip(area: Strip, row: Int) -> Strip {
  Strip { top: area.top + row * row_height + 3, height: bar_height }
}

// Queueing goes under the row's bars, so that the steps which held the worker stay in view.
fn queue_strip(area: Strip, row: Int) -> Strip {
  Strip { top: bar_strip(area, row).top + bar_height + 1, height: queue_height }
}

fn draw_lanes(
  edit picture: Canvas,
  build: Build,
  busy_times: BusyTimes,
  layout: Layout,
  area: Strip,
) {
  for index, lane in layout.lanes {
    strip = lane_strip(area, lane.first_row, lane.row_count)
    busy = wording.percentage(busy_times.busy_ms(build, lane.worker), build.length())
    note = "{lane.steps.size.with_noun("step", "steps")}, {busy} busy"
    draw_lane(edit picture, index, strip, lane.worker, note)
  }

  if layout.shared_lane is some(lane) {
    name = lane.worker_count.with_noun("other worker", "other workers")
    note = lane.steps.size.with_noun("step", "steps")
    strip = lane_strip(area, lane.first_row, lane.rows.size)
    draw_lane(edit picture, layout.lanes.size, strip, name, note)
  }
}

// `index` counts the lanes above this one.
fn draw_lane(edit picture: Canvas, index: Int, strip: Strip, name: Str, note: Str) {
  if index % 2 == 0 {
    picture.box("band", canvas.margin, picture.width - 2 * canvas.margin, strip)
  }

  picture.row_name(strip, name)
  picture.label("note end", picture.figures_right(), strip.middle(), note)
}

// Joins each link to the one before it. A long chain has enough of these lines to hide any bar
// that's drawn before them.
fn draw_handovers(edit picture: Canvas, links: [Link], row_of: [Size], area: Strip) {
  for at, link in links {
    from = bar_strip(area, row_of[links[max(at - 1, 0)].step])
    to = queue_strip(area, row_of[link.step])
    picture.vertical_line("handover", link.ready, from.middle(), to.middle())
  }
}

fn draw_queueing(edit picture: Canvas, traced: Traced, row_of: [Size], area: Strip) {
  for link in traced.links.filter(link => link.queued() > 0) {
    strip = queue_strip(area, row_of[link.step])
    picture.span("queued", link.ready, link.start, strip, wording.link_details(traced.build, link))
  }
}

fn draw_chain_bars(edit picture: Canvas, traced: Traced, chain_bars: [Bar], area: Strip) {
  link_of = Map.of(traced.links, link => (link.step, link))
  for bar in chain_bars {
    draw_bar(edit picture, traced.build, bar, :chain(link_of[bar.steps[0]]), area)
  }
}

fn draw_flags(edit picture: Canvas, traced: Traced, row_of: [Size], area: Strip) {
  build = traced.build
  for id in traced.flagged {
    top = bar_strip(area, row_of[id]).top
    picture.flag(picture.x(build.steps[id].start), top + 4, wording.step_details(build, id))
  }
}

fn draw_bar(edit picture: Canvas, build: Build, bar: Bar, layer: Layer, area: Strip) {
  strip = bar_strip(area, bar.row)
  [id] = bar.steps else {
    tips = merged_details(build, bar, layer)
    return picture.span("merged", bar.start, bar.end, strip, tips, min_width: 1.0)
  }

  (class, min_width, name_class, tips) = if layer is :chain(link) {
    ("chain-step", 3.0, "light", wording.link_details(build, link))
  } else {
    ("step", 1.5, "", wording.step_details(build, id))
  }

  picture.span(class, bar.start, bar.end, strip, tips, min_width)
  picture.span_name(name_class, bar.start, bar.end, strip, build.steps[id].name)
}

// Returns the lines of a merged bar's tooltip. In the shared lane, its steps can be of any length
// and can overlap, so none is called the first or the last.
fn merged_details(build: Build, bar: Bar, layer: Layer) -> List<Text> {
  (count, length) = (bar.steps.size.with_commas(), wording.duration(bar.end - bar.start))
  if layer is :shared_lane { return ["{count} steps in {length}"] }

  [
    "{count} tiny steps in {length}",
    "first: {build.steps[bar.steps[0]].name}",
    "last: {build.steps[bar.steps[bar.steps.size - 1]].name}",
  ]
}
