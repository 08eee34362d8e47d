// What holds while a schedule is being made. A step's run is none until it has started, and `now`
// is the time of the latest choice.
part of schedule

spec fn have_ended(runs: [Run?], ids: [StepId], time: Int) -> Bool {
  every id in ids { id < runs.size and runs[id] is some(run) and run.end <= time }
}

spec fn is_last_end(runs: [Run?], ids: [StepId], time: Int) -> Bool {
  have_ended(runs, ids, time)
    and (time == 0
      or any id in ids { id < runs.size and runs[id] is some(run) and run.end == time })
}

spec fn count_unstarted(runs: [Run?], ids: [StepId]) -> Int {
  ids.count(id => id < runs.size and runs[id] is none)
}

spec fn is_busy(runs: [Run?], worker: Int, time: Int) -> Bool {
  any id in 0..runs.size { runs[id] is some(run) and run.occupies(worker, time) }
}

spec fn are_all_busy(runs: [Run?], worker_count: Int, time: Int) -> Bool {
  every worker in 0..worker_count { is_busy(runs, worker, time) }
}

spec fn are_valid(build: Build, durations: [Size], runs: [Run?], now: Int) -> Bool {
  runs.size == build.steps.size == durations.size and every id in 0..runs.size {
    if runs[id] is some(run) {
      0 <= run.start <= now
        and run.end == run.start + durations[id]
        and have_ended(runs, build.steps[id].needs, run.start)
    }
  }
}

spec fn are_apart(runs: [Run?]) -> Bool {
  every a in 0..runs.size {
    every b in 0..a {
      if runs[a] is some(one) and runs[b] is some(other) { one.is_apart_from(other) }
    }
  }
}

// Each worker is listed from when its last run ends, and is busy until then.
spec fn lists_workers(
  times: SpecMap<Size, Time>,
  runs: [Run?],
  worker_count: Int,
  now: Int,
) -> Bool {
  (every worker: Size { times.has(worker) == (worker < worker_count) })
    and (every id in 0..runs.size {
      if runs[id] is some(run) { times.get(run.worker) is some(free) and run.end <= free }
    })
    and every worker: Size {
      every time: Time {
        if times.get(worker) is some(free) and now <= time < free { is_busy(runs, worker, time) }
      }
    }
}

// A step that's listed hasn't started, and is listed from when it's ready.
spec fn lists_ready_times(times: SpecMap<Size, Time>, build: Build, runs: [Run?]) -> Bool {
  runs.size == build.steps.size and every id: Size {
    if times.get(id) is some(ready) {
      id < runs.size and runs[id] is none and is_last_end(runs, build.steps[id].needs, ready)
    }
  }
}

// A step has started or is listed just if all its prerequisites have started.
spec fn lists_unblocked(times: SpecMap<Size, Time>, runs: [Run?], unstarted_needs: [Int]) -> Bool {
  unstarted_needs.size == runs.size and every id: Size {
    if id < runs.size {
      (unstarted_needs[id] == 0) == (times.has(id) or runs[id] is not none)
    }
  }
}

// So far, no step has queued while a worker was free.
spec fn wastes_no_worker(build: Build, runs: [Run?], worker_count: Int, now: Time) -> Bool {
  runs.size == build.steps.size and every id in 0..runs.size {
    every time: Time {
      if 0 <= time < (runs[id]?.start else now) and have_ended(runs, build.steps[id].needs, time) {
        are_all_busy(runs, worker_count, time)
      }
    }
  }
}

// `after` is `before` with a run for step `id`, which had none.
spec fn adds_run(before: [Run?], after: [Run?], id: StepId, run: Run) -> Bool {
  id < before.size and before[id] is none and after == before.with_item_at(id, run)
}

proof fn start_is_counted(before: [Run?], after: [Run?], id: StepId, run: Run, ids: [StepId]) {
  require adds_run(before, after, id, run)
  claim count_unstarted(after, ids) == count_unstarted(before, ids) - ids.count_of(id)

  if ids.size > 0 {
    start_is_counted(before, after, id, run, ids[..ids.size - 1])
  }
}

proof fn workers_stay_busy(before: [Run?], after: [Run?], id: StepId, run: Run) {
  require adds_run(before, after, id, run)
  claim every worker: Size {
    every time: Time {
      if is_busy(before, worker, time) or run.occupies(worker, time) {
        is_busy(after, worker, time)
      }
    }
  }
}

// A step that starts now makes no other ready any sooner than now.
proof fn start_wastes_no_worker(
  build: Build,
  before: [Run?],
  after: [Run?],
  id: StepId,
  run: Run,
  worker_count: Size,
) {
  require adds_run(before, after, id, run) and run.start <= run.end
  require every earlier in before {
    if earlier is some(other) { other.start <= run.start }
  }

  require wastes_no_worker(build, before, worker_count, run.start)
  claim wastes_no_worker(build, after, worker_count, run.start)
}

// The first step that hadn't started would have no prerequisite left to wait for.
proof fn none_is_left(build: Build, runs: [Run?], count: Int) {
  require 0 <= count <= runs.size == build.steps.size
  require every id, step in build.steps {
    runs[id] is not none or count_unstarted(runs, step.needs) > 0
  }

  decreases count
  claim every id in 0..count { runs[id] is not none }

  if count > 0 { none_is_left(build, runs, count - 1) }
}
