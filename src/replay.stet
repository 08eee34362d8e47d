// Replays a build, as it was and with changes, to see what they would save.
import ./activity
import ./build { Build, StepId, Time }
import ./scaling { Scale }
import ./schedule { Schedule, TooLong }

pub type WorkerCount = Int where 1 <= it <= 1_000_000
pub type Order = recorded | longest

pub data Changes {
  workers: WorkerCount? = none,
  scales: List<Scale> = [],
  order: Order = :recorded,
}

// `without_queueing` is how long it would take if no step had to wait for a worker.
pub data Replay { worker_count: Size, schedule: Schedule, without_queueing: Time }

pub fn run(build: Build, changes: Changes) -> Replay {
  worker_count: Size = changes.workers else max(activity.most_running(build), 1)
  durations = scaling.durations(build.steps, changes.scales)
  ahead = work_ahead(build, durations)
  ranks = rank_steps(build, ahead, changes.order)
  Replay {
    worker_count,
    schedule: schedule.make(build, durations, ranks, worker_count),
    without_queueing: ahead.max() else panic("there's at least one step"),
  }
}

// Returns each step's duration, plus the greatest work ahead among the steps that need it.
fn work_ahead(build: Build, durations: [Size]) -> List<Time> {
  require durations.size == build.steps.size

  // Until the loop reaches a step, its entry leaves out its own duration.
  var ahead: List<Time> = List.filled(build.steps.size, 0)
  for id, step in reverse build.steps {
    total = Time.of(ahead[id] + durations[id]) else fail TooLong {}
    ahead[id] = total
    for need in step.needs { ahead[need] = max(ahead[need], total) }
  }

  ahead
}

// Returns each step's place in the order of preference.
fn rank_steps(build: Build, ahead: [Time], order: Order) -> List<Size> {
  var ids: List<StepId> = List.filled_by(build.steps.size, id => id)
  ids.sort_by(id => (build.steps[id].start, build.steps[id].end, build.steps[id].name[..]))

  // The sort is stable, so ties stay in the recorded order.
  if order is :longest { ids.sort_by(id => -ahead[id]) }

  var ranks: List<Size> = List.filled(ids.size, 0)
  for rank, id in ids { ranks[id] = rank }
  ranks
}
