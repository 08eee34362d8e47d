// A plain model of a replay, which looks at every step and worker in each millisecond.
import ./build { Step, StepId }
import ./schedule { Run, Schedule }

// `prefer` picks one of the ready steps.
pub fn make(
  steps: [Step],
  durations: [Size],
  worker_count: Size,
  prefer: fn([StepId]) -> StepId?,
) -> Schedule {
  var runs: List<Run?> = List.filled(steps.size, none), chosen = List<StepId>(), now = 0
  while chosen.size < steps.size {
    var ready = List<StepId>()
    for id, step in steps {
      if runs[id] is none and step.needs.all(need => runs[need] is some(run) and run.end <= now) {
        ready.push(id)
      }
    }

    var worker = 0
    while runs.any(other => other is some(run) and run.worker == worker and now < run.end) {
      worker += 1
    }

    if worker < worker_count and prefer(ready) is some(id) {
      runs[id] = Run { worker, start: now, end: now + durations[id] }
      chosen.push(id)
    } else {
      now += 1
    }
  }

  Schedule { runs: runs.filter_map(run => run), chosen }
}
