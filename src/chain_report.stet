// The chain as a table of exact milliseconds.
import unicode
import ./activity { BusyTimes }
import ./build { Build }
import ./chain { Link, Totals }
import ./wording

pub fn text(build: Build) -> Text {
  links = chain.find(build)
  busy_times = BusyTimes(build)
  idle = links.sum(link => busy_times.idle_while_queued(build, link))
  Totals { queued, running } = chain.totals(links)

  var rows: List<List<Text>> = [["ready at", "queued", "(idle)", "running", "worker", "step"]]
  for link in links { rows.push(row(build, busy_times, link)) }
  rows.push(["total", queued.with_commas(), "({idle.with_commas()})", running.with_commas()])

  "The build took {wording.duration(build.length())}. This chain set its finish time (in ms):\n\n"
    + unicode.format_table(rows, [:right, :right, :right, :right])
    + "\n{queued.with_commas()} queued + {running.with_commas()} running"
    + " = {build.length().with_commas()} ms\n"
    + "(idle) is the part of the queueing when the step's worker was running nothing.\n"
}

fn row(build: Build, busy_times: BusyTimes, link: Link) -> List<Text> {
  step = build.steps[link.step]
  var name = copy step.name
  if build.is_flagged(link.step) { name.add(" (bad data: started early)") }
  uncounted = link.uncounted_running(build)
  if uncounted > 0 {
    name.add(" (ran {uncounted.with_commas()} ms more, after a later step started)")
  }

  [
    (link.ready - build.start).with_commas(),
    link.queued().with_commas(),
    "({busy_times.idle_while_queued(build, link).with_commas()})",
    link.running().with_commas(),
    step.worker,
    name,
  ]
}
