// Runs a build's steps again, on workers that are all alike.
import ./build { Build, StepId, Time }
import ./waitlist { Waitlist }

// A time would have over 15 digits, so no log could hold it.
pub data TooLong {}

// Workers are numbered from 0.
pub data Run { worker: Size, start: Time, end: Time }

// `runs` has each step's run, and `chosen` has the steps in the order that they were started.
pub data Schedule { runs: List<Run>, chosen: List<StepId> }

pub fn Schedule.length(self) -> Time {
  @runs.map(run => run.end).max() else panic("there's at least one step")
}

// Begins at 0. Whenever a worker is free and a step is ready, the ready step with the lowest rank
// starts on the lowest-numbered free worker.
pub fn make(build: Build, durations: [Size], ranks: [Size], worker_count: Size) -> Schedule {
  require durations.size == build.steps.size and ranks.size == build.steps.size
  require worker_count > 0

  var workers = Waitlist(), steps = Waitlist()
  for worker in 0..worker_count { workers.add(worker, rank: worker, from: 0) }
  for id, step in build.steps {
    if step.needs.is_empty() { steps.add(id, ranks[id], from: 0) }
  }

  dependents = find_dependents(build)
  var unstarted_needs = build.steps.map(step => step.needs.size)
  var runs: List<Run?> = List.filled(build.steps.size, none), chosen = List<StepId>()
  while steps.next_time() is some(step_ready) {
    worker_free = workers.next_time() else panic("there's at least one worker")
    start = max(step_ready, worker_free)
    id = steps.choose(start)
    worker = workers.choose(start)
    end = Time.of(start + durations[id]) else fail TooLong {}
    runs[id] = Run { worker, start, end }
    chosen.push(id)
    workers.add(worker, rank: worker, from: end)

    // Once all of a step's prerequisites have started, it's known when the step will be ready.
    for dependent in dependents[id] {
      unstarted_needs[dependent] -= 1
      if unstarted_needs[dependent] == 0 {
        steps.add(dependent, ranks[dependent], from: last_end(runs, build.steps[dependent].needs))
      }
    }
  }

  Schedule { runs: runs.map(run => run else panic("every step has run")), chosen }
}

// Returns, for each step, the steps that need it.
fn find_dependents(build: Build) -> List<List<StepId>> {
  var dependents = List.filled(build.steps.size, List<StepId>())
  for id, step in build.steps {
    for need in step.needs { dependents[need].push(id) }
  }

  dependents
}

fn last_end(runs: [Run?], ids: [StepId]) -> Time {
  ids.map(id => runs[id]?.end else panic("it has started")).max() else 0
}
