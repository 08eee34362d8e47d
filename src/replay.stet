// Replays a build, as it was and with changes, to see what they would save.
part proofs/replay

import ./activity
import ./build { Build, StepId, Time }
import ./scaling { ScaleOption }
import ./schedule { Schedule, TooLong }

pub type WorkerCount = Int where 1 <= it <= 1_000_000
pub type Order = recorded | longest

pub data Changes {
  workers: WorkerCount? = none,
  scales: List<ScaleOption> = [],
  order: Order = :recorded,
}

// `without_queueing` is how long it would take if no step had to wait for a worker.
pub data Replay { worker_count: Size, schedule: Schedule, without_queueing: Time }

pub fn run(build: Build, changes: Changes) -> Replay {
  claim if succeeds {
    result.worker_count == (changes.workers else max(activity.most_running(build), 1))
  }

  claim if succeeds {
    result.schedule.runs_every_step(build, scaling.durations(build.steps, changes.scales))
  }

  claim if succeeds { result.schedule.fits_workers(result.worker_count) }
  claim if succeeds {
    result.schedule.queues_only_when_full(build, result.worker_count)
  }

  claim if succeeds {
    any first in result.schedule.runs { first.start == 0 }
  }

  claim if succeeds { result.without_queueing <= result.schedule.length() }

  worker_count: Size = changes.workers else max(activity.most_running(build), 1)
  durations = scaling.durations(build.steps, changes.scales)
  ahead = work_ahead(build, durations)
  ranks = rank_steps(build, ahead, changes.order)
  made = schedule.make(build, durations, ranks, worker_count)
  proof begins_at_zero(build, durations, made, worker_count)
  proof work_ahead_fits(build, durations, ahead, made, 0)
  Replay {
    worker_count,
    schedule: made,
    without_queueing: ahead.max() else panic("there's at least one step"),
  }
}

// Each step's is its duration, plus the greatest work ahead among the steps that need it.
spec fn is_work_ahead(build: Build, durations: [Size], ahead: [Time]) -> Bool {
  ahead.size == build.steps.size == durations.size and every id in 0..ahead.size {
    is_greatest_after(build, ahead, id, 0, ahead[id] - durations[id])
  }
}

// Of the steps from `first` on that need step `id`, `most` is the greatest work ahead, or else 0.
spec fn is_greatest_after(build: Build, ahead: [Time], id: StepId, first: Size, most: Int) -> Bool {
  ahead.size == build.steps.size
    and most >= 0
    and every other in first..ahead.size {
      if build.steps[other].needs.has(id) { ahead[other] <= most }
    }
    and (most == 0 or any other in first..ahead.size {
      build.steps[other].needs.has(id) and ahead[other] == most
    })
}

fn work_ahead(build: Build, durations: [Size]) -> List<Time> {
  require durations.size == build.steps.size
  claim if succeeds { is_work_ahead(build, durations, result) }

  // Until the loop reaches a step, its entry leaves out its own duration.
  var ahead: List<Time> = List.filled(build.steps.size, 0)
  for id, step in reverse build.steps {
    invariant every each in 0..id { is_greatest_after(build, ahead, each, id, ahead[each]) }
    invariant every each in id..ahead.size {
      is_greatest_after(build, ahead, each, id, ahead[each] - durations[each])
    }

    total = Time.of(ahead[id] + durations[id]) else fail TooLong {}
    ahead[id] = total
    spec before = ahead
    for at, need in step.needs {
      invariant every each in 0..ahead.size {
        ahead[each]
          == if step.needs[..at].has(each) { max(before[each], total) } else { before[each] }
      }

      ahead[need] = max(ahead[need], total)
    }
  }

  ahead
}

// Returns each step's place in the order of preference.
fn rank_steps(build: Build, ahead: [Time], order: Order) -> List<Size> {
  var ids: List<StepId> = List.filled_by(build.steps.size, id => id)
  ids.sort_by(id => (build.steps[id].start, build.steps[id].end, build.steps[id].name[..]))

  // The sort is stable, so ties stay in the recorded order.
  if order is :longest { ids.sort_by(id => -ahead[id]) }

  var ranks: List<Size> = List.filled(ids.size, 0)
  for rank, id in ids { ranks[id] = rank }
  ranks
}
