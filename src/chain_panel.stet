// Draws the chain as a waterfall, beside its times in exact milliseconds, and names the steps that
// the waterfall leaves out.
import ./build { Build }
import ./canvas { Canvas, Strip, Tag }
import ./chain { Link, Totals }
import ./wording

// In a longer chain, just the longest links get a row. All of them are drawn in the last row, and
// in the workers' lanes.
const max_listed = 20

const row_height = 18
const column_width = 92

// Returns the positions of the links that get a row each, and then those of the others.
fn pick_longest(links: [Link]) -> (List<Int>, List<Int>) {
  claim is_permutation(result.0 + result.1, range_list(0, links.size))
  claim result.0.size == min(links.size, 20)

  // A step that held the build up for longer is never the one that's left out.
  claim every listed in result.0 {
    every other in result.1 {
      links[other].queued() + links[other].running()
        <= links[listed].queued() + links[listed].running()
    }
  }

  var longest = List.filled_by(links.size, at => at)
  longest.sort_by(at => links[at].ready - links[at].until)
  others = longest.split_off(min(links.size, max_listed))
  (longest, others)
}

pub fn draw(edit picture: Canvas, build: Build, links: [Link]) {
  (longest, unlisted) = pick_longest(links)
  others = unlisted.map(at => links[at])

  picture.heading("The chain that set the finish time")
  draw_columns(
    edit picture,
    "note",
    Strip { top: picture.y - 24, height: 20 },
    "queued, ms",
    "running, ms",
  )
  picture.axis()
  picture.grid(Strip { top: picture.y, height: longest.size * row_height })
  for at in longest.sorted() {
    link = links[at]
    draw_link(
      edit picture,
      build,
      link,
      begin_row(edit picture, build.steps[link.step].name, [link], "name"),
    )
  }

  if not others.is_empty() {
    strip =
      begin_row(edit picture, others.size.with_noun("other step", "other steps"), others, "name")
    draw_together(edit picture, others, strip)
  }

  picture.y += 6
  picture.box("band", canvas.margin, picture.width - 2 * canvas.margin, Strip {
    top: picture.y - 3,
    height: row_height + 6,
  })

  strip = begin_row(edit picture, "total {build.length().with_commas()} ms", links, "name strong")
  draw_together(edit picture, links, strip)
}

// One tiny bar can cover another in the lanes, so this may be the only place where a step shows.
pub fn draw_other_steps(edit picture: Canvas, build: Build, links: [Link]) {
  (_, unlisted) = pick_longest(links)
  if unlisted.is_empty() { return }

  picture.heading("The chain's other steps")
  picture.tags(unlisted.sorted().map(at => {
    Tag { name: build.steps[links[at].step].name, tips: wording.link_details(build, links[at]) }
  }))
}

// Writes a row's name and its links' times, and returns where its bars go.
fn begin_row(edit picture: Canvas, name: Str, links: [Link], class: Str) -> Strip {
  row = picture.next_strip(row_height)
  picture.row_name(row, name)
  Totals { queued, running } = chain.totals(links)
  draw_columns(edit picture, class, row, queued.with_commas(), running.with_commas())
  Strip { top: row.top + 3, height: row_height - 6 }
}

fn draw_columns(edit picture: Canvas, class: Str, row: Strip, queued: Str, running: Str) {
  right = picture.figures_right()
  picture.label("{class} end", right - column_width, row.middle(), queued)
  picture.label("{class} end", right, row.middle(), running)
}

fn draw_link(edit picture: Canvas, build: Build, link: Link, strip: Strip) {
  tips = wording.link_details(build, link)
  if link.ready > build.start {
    picture.span(
      "blocked",
      build.start,
      link.ready,
      Strip { top: strip.middle() - 2, height: 4 },
      tips,
    )
  }

  if link.queued() > 0 { picture.span("queued", link.ready, link.start, strip, tips) }
  picture.span("chain", link.start, link.until, strip, tips, min_width: 2.0)
  if build.is_flagged(link.step) { picture.flag(picture.x(link.start), strip.top + 4, tips) }
}

// These get no least width, which would paint over their neighbors' queueing.
fn draw_together(edit picture: Canvas, links: [Link], strip: Strip) {
  picture.spans("queued", links.map(link => (link.ready, link.start)), strip)
  picture.spans("chain", links.map(link => (link.start, link.until)), strip)
}
