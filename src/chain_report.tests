import ./build { Step, StepId }
import ./made_up { Sketches, build_of }
import ./plain_chain

fn figures(queued: Int, idle: Int, running: Int) -> Text {
  "{queued.with_commas()} ({idle.with_commas()}) {running.with_commas()}"
}

// Works out the words in each row of the table from README.md's rules, a millisecond at a time.
fn plain_rows(steps: [Step], on_chain: [StepId]) -> List<Text> {
  begins = steps.map(step => step.start).min() else panic("there are steps")
  var cutoff = steps.map(step => step.end).max() else panic("there are steps")
  var rows = List<Text>()
  var all_queued = 0, all_idle = 0, all_running = 0
  for at, id in reverse on_chain {
    step = steps[id]
    var queued = 0, idle = 0, running = 0
    for now in begins..cutoff {
      if now >= step.start {
        running += 1
      } else if step.needs.all(need => steps[need].end <= now) {
        queued += 1
        idle += Int(
          not steps.any(other => other.worker == step.worker and other.start <= now < other.end)
        )
      }
    }

    cutoff -= queued + running
    var row = "{(cutoff - begins).with_commas()} {figures(queued, idle, running)}"
    row.add(" {step.worker} {step.name}")
    if step.needs.any(need => step.start < steps[need].end) {
      row.add(" (bad data: started early)")
    }

    // The note has to be true as it's worded, and account for all the running that's left out.
    var more = 0
    for now in step.start..step.end {
      more += Int(on_chain[at + 1..].any(later => steps[later].start <= now))
    }

    expect running + more == step.end - step.start
    if more > 0 {
      row.add(" (ran {more.with_commas()} ms more, after a later step started)")
    }

    rows.insert(0, row)
    all_queued += queued
    all_idle += idle
    all_running += running
  }

  rows + [
    "total {figures(all_queued, all_idle, all_running)}",
    "",
    "{all_queued.with_commas()} queued + {all_running.with_commas()} running"
      + " = {(all_queued + all_running).with_commas()} ms",
  ]
}

test "the table is the one that a plain version works out" (sketches: Sketches) {
  build = build_of(sketches, allow_bad_data: true)
  lines = text(build).lines()
  rows: List<Text> = lines[3..lines.size - 1].map(line => line.words().list().join(" "))
  expect rows == plain_rows(build.steps, plain_chain.steps(build))
}
