// Measures what a build's workers and steps were doing over time.
import ./build { Build, Step, Time }
import ./chain { Link }
import ./level { Level, Span }

// Each worker's level is 1 while it's running something.
pub data BusyTimes { by_worker: Map<Text, Level> }

pub data Activity {
  busy_times: BusyTimes,
  busy_workers: Level,
  workers_in_use: Level,  // between their first start and their last end
  queued_steps: Level,    // ready, but not started
  blocked_steps: Level,   // waiting for a prerequisite
}

spec fn is_running(step: Step, now: Int) -> Bool { step.start <= now < step.end }

spec fn is_busy(steps: [Step], worker: Text, now: Int) -> Bool {
  any step in steps { step.worker == worker and is_running(step, now) }
}

// From the worker's first start until just before its last end.
spec fn is_in_use(steps: [Step], worker: Text, now: Int) -> Bool {
  (any step in steps { step.worker == worker and step.start <= now })
    and any step in steps { step.worker == worker and now < step.end }
}

spec fn is_waiting(build: Build, step: Step, now: Int) -> Bool { build.start <= now < step.start }

// One of the step's prerequisites hasn't ended.
spec fn is_held(build: Build, step: Step, now: Int) -> Bool {
  any need in step.needs { need < build.steps.size and now < build.steps[need].end }
}

spec fn is_queued(build: Build, step: Step, now: Int) -> Bool {
  is_waiting(build, step, now) and not is_held(build, step, now)
}

spec fn is_blocked(build: Build, step: Step, now: Int) -> Bool {
  is_waiting(build, step, now) and is_held(build, step, now)
}

pub fn measure(build: Build) -> Activity {
  // Each waiting step is counted once, as either queued or blocked.
  claim every now: Time {
    result.queued_steps.at(now) == build.steps.count(step => is_queued(build, step, now))
  }

  claim every now: Time {
    result.blocked_steps.at(now) == build.steps.count(step => is_blocked(build, step, now))
  }

  // Each worker is counted once, however many steps it's running.
  claim result.busy_times.are_of(build.steps)
  claim every now: Time {
    result.busy_workers.at(now)
      == result.busy_times.by_worker.keys().count(worker => is_busy(build.steps, worker, now))
  }

  claim every now: Time {
    result.workers_in_use.at(now)
      == result.busy_times.by_worker.keys().count(worker => is_in_use(build.steps, worker, now))
  }

  var queued = List<Span>(), blocked = List<Span>()
  for id, step in build.steps {
    invariant every now: Time {
      queued.count(span => span.covers(now))
        == build.steps[..id].count(each => is_queued(build, each, now))
    }

    invariant every now: Time {
      blocked.count(span => span.covers(now))
        == build.steps[..id].count(each => is_blocked(build, each, now))
    }

    ready = build.ready(id)
    prove every now: Time { (build.start <= now < ready) == is_blocked(build, step, now) }
    prove every now: Time { (ready <= now < step.start) == is_queued(build, step, now) }
    blocked.push(Span { start: build.start, end: ready })
    queued.push(Span { start: ready, end: step.start })
  }

  busy_times = BusyTimes(build)
  span_in_use = in_use_by_worker(build.steps)
  var busy = List<Span>(), in_use = List<Span>()
  for worker, level in busy_times.by_worker {
    busy.extend(level.spans())
    in_use.push(span_in_use[worker])
  }

  Activity {
    busy_times,
    busy_workers: Level.of(busy),
    workers_in_use: Level.of(in_use),
    queued_steps: Level.of(queued),
    blocked_steps: Level.of(blocked),
  }
}

// The most in use is the highest count of workers, and no count of busy ones is off that scale.
pub proof fn most_in_use_is_exact(build: Build) {
  claim if measure(build) returns load and load.workers_in_use.peak() returns most {
    workers = load.busy_times.by_worker.keys()
    (every now: Time {
      workers.count(worker => is_in_use(build.steps, worker, now)) <= most
    })
      and (any now: Time {
        workers.count(worker => is_in_use(build.steps, worker, now)) == most
      })
      and every now: Time {
        workers.count(worker => is_busy(build.steps, worker, now)) <= most
      }
  }
}

// Returns the most steps that are running in any one millisecond.
pub fn most_running(build: Build) -> Int {
  claim every now: Time { build.steps.count(step => is_running(step, now)) <= result }
  claim any now: Time { build.steps.count(step => is_running(step, now)) == result }

  Level.of(build.steps.map(step => Span { start: step.start, end: step.end })).peak()
}

fn in_use_by_worker(steps: [Step]) -> Map<Text, Span> {
  claim every step in steps { result.has(step.worker) }
  claim every worker, span in result {
    every now: Time { span.covers(now) == is_in_use(steps, worker, now) }
  }

  var in_use = Map<Text, Span>()
  for at, step in steps {
    invariant every each in steps[..at] {
      in_use.get(each.worker) is some(span) and span.start <= each.start and each.end <= span.end
    }

    invariant every worker, span in in_use {
      (any each in steps { each.worker == worker and each.start == span.start })
        and any each in steps { each.worker == worker and each.end == span.end }
    }

    edit span = in_use.get_or_insert(step.worker, Span { start: step.start, end: step.end })
    span = Span { start: min(span.start, step.start), end: max(span.end, step.end) }
  }

  in_use
}

// There's a level for each of the steps' workers, and for no other.
spec fn BusyTimes.are_of(self, steps: [Step]) -> Bool {
  (every step in steps { @by_worker.has(step.worker) }) and every worker, level in @by_worker {
    (any step in steps { step.worker == worker })
      and every now: Time { level.at(now) == Int(is_busy(steps, worker, now)) }
  }
}

pub fn BusyTimes.new(build: Build) -> BusyTimes {
  claim result.are_of(build.steps)

  running = running_by_worker(build.steps)
  var by_worker = Map<Text, Level>()
  for worker, spans in running {
    invariant every name, _ in running { by_worker.has(name) == not _rest.has(name) }
    invariant every name, _ in by_worker { running.has(name) }
    invariant every name, level in by_worker {
      every now: Time { level.at(now) == Int(is_busy(build.steps, name, now)) }
    }

    by_worker[worker] = Level.of(spans).capped_at_one()
  }

  BusyTimes { by_worker }
}

fn running_by_worker(steps: [Step]) -> Map<Text, List<Span>> {
  claim every step in steps { result.has(step.worker) }
  claim every worker, _ in result {
    any step in steps { step.worker == worker }
  }

  claim every worker, spans in result {
    every now: Time {
      spans.any(span => span.covers(now)) == is_busy(steps, worker, now)
    }
  }

  var running = Map<Text, List<Span>>()
  for at, step in steps {
    invariant every each in steps[..at] { running.has(each.worker) }
    invariant every worker, _ in running {
      any each in steps { each.worker == worker }
    }

    invariant every worker, spans in running {
      every now: Time {
        spans.any(span => span.covers(now)) == is_busy(steps[..at], worker, now)
      }
    }

    running.get_or_insert(step.worker, []).push(Span { start: step.start, end: step.end })
  }

  running
}

// Returns for how long the worker was running something.
pub fn BusyTimes.busy_ms(self, build: Build, worker: Str) -> Int {
  Int(@by_worker[worker].total(build.start, build.finish))
}

// Busy time is just the milliseconds when the worker was running something.
pub proof fn busy_time_is_exact(build: Build, worker: Text) {
  claim if BusyTimes(build) returns busy_times {
    if busy_times.busy_ms(build, worker) returns busy {
      busy == range_list(build.start, build.finish).count(now => is_busy(build.steps, worker, now))
    }
  }
}

// Returns how much of a link's time in the queue its worker spent doing nothing. A throwaway
// worker may not have existed yet, so this doesn't show that any was spare.
pub fn BusyTimes.idle_while_queued(self, build: Build, link: Link) -> Int {
  link.queued() - Int(@by_worker[build.steps[link.step].worker].total(link.ready, link.start))
}

// Idle time is just the milliseconds in the queue when the step's worker was running nothing.
pub proof fn idle_time_is_exact(build: Build, link: Link) {
  require link.step < build.steps.size

  spec worker = build.steps[link.step].worker
  claim if BusyTimes(build) returns busy_times {
    if busy_times.idle_while_queued(build, link) returns idle {
      idle == range_list(link.ready, link.start).count(now => not is_busy(build.steps, worker, now))
    }
  }
}
