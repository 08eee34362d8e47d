// Runs a build's steps again, on workers that are all alike.
part proofs/schedule

import ./build { Build, StepId, Time }
import ./waitlist { Waitlist }

// A time would have over 15 digits, so no log could hold it.
pub data TooLong {}

// Workers are numbered from 0.
pub data Run { worker: Size, start: Time, end: Time }

pub spec fn Run.occupies(self, worker: Int, time: Int) -> Bool {
  @worker == worker and @start <= time < @end
}

// Not even a step that takes no time may come in the middle of another on its worker.
spec fn Run.is_apart_from(self, other: Run) -> Bool {
  @worker != other.worker or @end <= other.start or other.end <= @start
}

// `runs` has each step's run, and `chosen` has the steps in the order that they were started.
pub data Schedule { runs: List<Run>, chosen: List<StepId> }

pub fn Schedule.length(self) -> Time {
  claim every run in @runs { run.end <= result }
  claim any run in @runs { run.end == result }

  @runs.map(run => run.end).max() else panic("there's at least one step")
}

// Every step runs once, for just its duration, after all its prerequisites end.
pub spec fn Schedule.runs_every_step(self, build: Build, durations: [Size]) -> Bool {
  @runs.size == build.steps.size == durations.size
    and (every id: StepId { @chosen.count_of(id) == Int(id < @runs.size) })
    and every id, run in @runs {
      run.start >= 0
        and run.end - run.start == durations[id]
        and every need in build.steps[id].needs { @runs[need].end <= run.start }
    }
}

// Each step is on one of the workers, and no worker runs two at once.
pub spec fn Schedule.fits_workers(self, worker_count: Size) -> Bool {
  every id, run in @runs {
    run.worker < worker_count and every other in 0..id { run.is_apart_from(@runs[other]) }
  }
}

// No step queues while any worker is free.
pub spec fn Schedule.queues_only_when_full(self, build: Build, worker_count: Size) -> Bool {
  @runs.size == build.steps.size and every id, step in build.steps {
    every time: Time {
      if 0 <= time < @runs[id].start and (every need in step.needs { @runs[need].end <= time }) {
        every worker in 0..worker_count {
          any run in @runs { run.occupies(worker, time) }
        }
      }
    }
  }
}

// Begins at 0. Whenever a worker is free and a step is ready, the ready step with the lowest rank
// starts on the lowest-numbered free worker.
pub fn make(build: Build, durations: [Size], ranks: [Size], worker_count: Size) -> Schedule {
  require durations.size == build.steps.size and ranks.size == build.steps.size
  require worker_count > 0
  claim if succeeds { result.runs_every_step(build, durations) }
  claim if succeeds { result.fits_workers(worker_count) }
  claim if succeeds { result.queues_only_when_full(build, worker_count) }

  var workers = Waitlist(), steps = Waitlist()
  for worker in 0..worker_count {
    invariant workers.now == 0
    invariant every each: Size {
      workers.times.get(each) == if each < worker { 0 } else { none }
    }

    workers.add(worker, rank: worker, from: 0)
  }

  for id, step in build.steps {
    invariant steps.now == 0
    invariant every each: Size {
      steps.times.get(each)
        == if each < id and build.steps[each].needs.is_empty() { 0 } else { none }
    }

    if step.needs.is_empty() { steps.add(id, ranks[id], from: 0) }
  }

  dependents = find_dependents(build)
  var unstarted_needs: List<Int> = build.steps.map(step => step.needs.size)
  var runs: List<Run?> = List.filled(build.steps.size, none), chosen = List<StepId>()
  while steps.next_time() is some(step_ready) {
    invariant 0 <= steps.now == workers.now
    invariant are_valid(build, durations, runs, steps.now)
    invariant are_apart(runs)
    invariant every each: StepId {
      chosen.count_of(each) == Int(each < runs.size and runs[each] is not none)
    }

    invariant lists_workers(workers.times, runs, worker_count, steps.now)
    invariant lists_ready_times(steps.times, build, runs)
    invariant lists_unblocked(steps.times, runs, unstarted_needs)
    invariant every each, step in build.steps {
      unstarted_needs[each] == count_unstarted(runs, step.needs)
    }

    invariant wastes_no_worker(build, runs, worker_count, steps.now)

    worker_free = workers.next_time() else panic("there's at least one worker")
    start = max(step_ready, worker_free)
    prove wastes_no_worker(build, runs, worker_count, start)
    id = steps.choose(start)
    worker = workers.choose(start)
    end = Time.of(start + durations[id]) else fail TooLong {}
    run = Run { worker, start, end }
    spec before = runs
    runs[id] = run
    proof workers_stay_busy(before, runs, id, run)

    // The new run leaves no step queueing while a worker was free.
    proof start_wastes_no_worker(build, before, runs, id, run, worker_count)
    prove every each, step in build.steps {
      unstarted_needs[each] == count_unstarted(runs, step.needs) + dependents[id].count_of(each)
    } by {
      start_is_counted(before, runs, id, run, step.needs)
    }

    prove are_valid(build, durations, runs, start)  // Its prerequisites had ended.
    prove are_apart(runs)                           // Its worker was free.
    chosen.push(id)
    workers.add(worker, rank: worker, from: end)

    // Each worker is listed again, from when it's next free.
    prove lists_workers(workers.times, runs, worker_count, start)

    // Once all of a step's prerequisites have started, it's known when the step will be ready.
    for at, dependent in dependents[id] {
      invariant steps.now == start
      invariant lists_ready_times(steps.times, build, runs)
      invariant lists_unblocked(steps.times, runs, unstarted_needs)
      invariant every each, step in build.steps {
        unstarted_needs[each]
          == count_unstarted(runs, step.needs) + dependents[id][at..].count_of(each)
      }

      unstarted_needs[dependent] -= 1
      if unstarted_needs[dependent] == 0 {
        steps.add(dependent, ranks[dependent], from: last_end(runs, build.steps[dependent].needs))
      }
    }
  }

  proof none_is_left(build, runs, runs.size)
  Schedule { runs: runs.map(run => run else panic("every step has run")), chosen }
}

// Returns, for each step, the steps that need it.
fn find_dependents(build: Build) -> List<List<StepId>> {
  claim result.size == build.steps.size
  claim every need in 0..result.size {
    every id: StepId {
      result[need].count_of(id)
        == if id < build.steps.size { build.steps[id].needs.count_of(need) } else { 0 }
    }
  }

  var dependents = List.filled(build.steps.size, List<StepId>())
  for id, step in build.steps {
    invariant dependents.size == build.steps.size

    spec before = dependents
    for at, need in step.needs {
      invariant every other in 0..dependents.size {
        every each: StepId {
          dependents[other].count_of(each)
            == before[other].count_of(each)
              + if each == id { step.needs[..at].count_of(other) } else { 0 }
        }
      }

      dependents[need].push(id)
    }
  }

  dependents
}

fn last_end(runs: [Run?], ids: [StepId]) -> Time {
  claim is_last_end(runs, ids, result)

  ids.map(id => runs[id]?.end else panic("it has started")).max() else 0
}
