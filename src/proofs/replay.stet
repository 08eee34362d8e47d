// What follows from a schedule's rules.
part of replay

// After a step starts, all its work ahead is still to be done.
proof fn work_ahead_fits(
  build: Build,
  durations: [Size],
  ahead: [Time],
  made: Schedule,
  first: Int,
) {
  require is_work_ahead(build, durations, ahead) and made.runs_every_step(build, durations)
  require 0 <= first <= ahead.size
  decreases ahead.size - first
  claim every id in first..ahead.size { made.runs[id].start + ahead[id] <= made.length() }

  if first < ahead.size { work_ahead_fits(build, durations, ahead, made, first + 1) }
}

// The first step needs nothing, so it starts at 0 unless another has taken the first worker.
proof fn begins_at_zero(build: Build, durations: [Size], made: Schedule, worker_count: Size) {
  require made.runs_every_step(build, durations)
  require worker_count > 0 and made.queues_only_when_full(build, worker_count)
  claim any first in made.runs { first.start == 0 }

  prove build.steps[0].needs.first() is none
}

// `saved` has just the schedule's steps, times and prerequisites, each at its position in `moved`.
spec fn is_log_of(saved: Build, build: Build, made: Schedule, moved: [StepId]) -> Bool {
  moved.size == made.runs.size == build.steps.size
    and (every id in 0..saved.steps.size { moved.has(id) })
    and every id, step in build.steps {
      moved[id] < saved.steps.size
        and saved.steps[moved[id]].start == made.runs[id].start
        and saved.steps[moved[id]].end == made.runs[id].end
        and saved.steps[moved[id]].needs.size == step.needs.size
        and every at, need in step.needs { saved.steps[moved[id]].needs[at] == moved[need] }
    }
}

// A log of a replay has no bad data, and the replay's length, which its chain adds up to. That the
// saved text reads back as such a log is only tested.
pub proof fn log_adds_up(build: Build, changes: Changes, saved: Build, moved: [StepId]) {
  claim if run(build, changes) returns asked and is_log_of(saved, build, asked.schedule, moved) {
    every id in 0..saved.steps.size { not saved.is_flagged(id) }
  }

  claim if run(build, changes) returns asked and is_log_of(saved, build, asked.schedule, moved) {
    saved.length() == asked.schedule.length()
  }
}
