// A finished build: its steps, when each became ready, and which records can't be true.

// This is over 30,000 years, so it covers every timestamp, and no difference can overflow.
pub const max_time = 999_999_999_999_999

// Milliseconds on the log's own clock, whose zero can be anywhere.
pub type Time = Int where -max_time <= it <= max_time

// A position in `Build.steps`.
pub type StepId = Size

pub data Step { name: Text, worker: Text, start: Time, end: Time, needs: List<StepId> = [] }
  where start <= end

// The chain traced backward from a step, including the step itself.
pub data Trail {
  blocker: StepId?,
  queued: i128,  // as recorded. Bad data can count the same time often enough to overflow an Int
  size: Size,
}

// Every step comes after its prerequisites, so following them always comes to an end.
pub type Build {
  pub readonly steps: List<Step>,
  pub readonly start: Time,
  pub readonly finish: Time,
  pub readonly trails: List<Trail>,
}
  claim every id, step in @steps {
    every need in step.needs { need < id }
  }
  claim every step in @steps { @start <= step.start and step.end <= @finish }
  claim any step in @steps { step.start == @start }
  claim any step in @steps { step.end == @finish }
  claim @trails.size == @steps.size
  claim every id in 0..@steps.size { has_right_trail(@steps, @trails, @start, id) }

// Whether the chain would take step `a` in preference to step `b`.
pub spec fn beats(steps: [Step], trails: [Trail], a: Int, b: Int) -> Bool {
  if steps[a].end != steps[b].end { return steps[a].end > steps[b].end }
  if trails[a].queued != trails[b].queued { return trails[a].queued < trails[b].queued }
  if trails[a].size != trails[b].size { return trails[a].size > trails[b].size }
  if steps[a].start != steps[b].start { return steps[a].start > steps[b].start }
  steps[a].name > steps[b].name
}

// The trail adds its own step to the trail of a prerequisite that no other beats, if it has any.
pub spec fn has_right_trail(steps: [Step], trails: [Trail], start: Time, id: Int) -> Bool {
  (step, trail) = (steps[id], trails[id])
  if trail.blocker is some(blocker) {
    blocker < id
      and step.needs.has(blocker)
      and trail.queued == trails[blocker].queued + max(step.start - steps[blocker].end, 0)
      and trail.size == trails[blocker].size + 1
      and every need in step.needs { not beats(steps, trails, need, blocker) }
  } else {
    step.needs.is_empty() and trail.queued == step.start - start and trail.size == 1
  }
}

pub fn Build.new(take steps: List<Step>) -> Build {
  require steps.size > 0
  require every id, step in steps {
    every need in step.needs { need < id }
  }

  claim result.steps == old steps

  start = steps.min_by(step => step.start)?.start else panic("there's at least one step")
  finish = steps.max_by(step => step.end)?.end else panic("there's at least one step")
  trails = measure_trails(steps, start)
  Build { steps, start, finish, trails }
}

// Each trail extends an earlier one, so none has to be traced.
fn measure_trails(steps: [Step], start: Time) -> List<Trail> {
  proved require every id, step in steps {
    every need in step.needs { need < id }
  }

  claim result.size == steps.size
  claim every id in 0..steps.size { has_right_trail(steps, result, start, id) }

  var trails = List<Trail>()
  for step in steps {
    trail = if last_among(steps, trails, step.needs) is some(blocker) {
      queued = trails[blocker].queued + max(step.start - steps[blocker].end, 0)
      Trail { blocker, queued, size: trails[blocker].size + 1 }
    } else {
      Trail { blocker: none, queued: step.start - start, size: 1 }
    }

    trails.push(trail)
  }

  trails
}

// Returns the step that ended last. A tie mustn't depend on the steps' positions, which an
// unrelated step can change.
fn last_among(steps: [Step], trails: [Trail], ids: [StepId]) -> StepId? {
  proved require every id in ids { id < trails.size <= steps.size }
  claim if result is some(last) {
    ids.has(last) and every id in ids { not beats(steps, trails, id, last) }
  } else {
    ids.is_empty()
  }

  ids.max_by(id => {
    (steps[id].end, -trails[id].queued, trails[id].size, steps[id].start, steps[id].name[..])
  })
}

pub fn Build.length(self) -> Int { @finish - @start }

pub fn Build.last_to_end(self) -> StepId {
  claim result < @steps.size and @steps[result].end == @finish
  claim every id in 0..@steps.size { not beats(@steps, @trails, id, result) }

  last_among(@steps, @trails, List.filled_by(@steps.size, id => id))
    else panic("there's at least one step")
}

// Returns the prerequisite that ended last, even if the step is recorded as starting before it.
pub fn Build.blocker(self, id: StepId) -> StepId? {
  require id < @steps.size
  claim if result is some(blocker) { @steps[id].needs.has(blocker) }
  claim every need in @steps[id].needs {
    result is some(blocker) and @steps[need].end <= @steps[blocker].end
  }

  claim every need in @steps[id].needs {
    result is some(blocker) and not beats(@steps, @trails, need, blocker)
  }

  @trails[id].blocker
}

// Returns when the step stopped waiting for its prerequisites, and began to queue.
pub fn Build.ready(self, id: StepId) -> Time {
  require id < @steps.size

  // No wait is negative, even in bad data.
  claim @start <= result <= @steps[id].start

  // In good data, it's when the last prerequisite ended, or else when the build began.
  claim if not @is_flagged(id) {
    every need in @steps[id].needs { @steps[need].end <= result }
  }

  claim if not @is_flagged(id) and @steps[id].needs.size > 0 {
    any need in @steps[id].needs { @steps[need].end == result }
  }

  claim if @steps[id].needs.is_empty() { result == @start }

  // A step that started early never queued.
  claim if @is_flagged(id) { result == @steps[id].start }

  blocker = @blocker(id) else return @start
  min(@steps[blocker].end, @steps[id].start)
}

// Returns the prerequisites that are recorded as ending after the step started.
pub fn Build.unfinished_needs(self, id: StepId) -> List<StepId> {
  require id < @steps.size
  claim every need in @steps[id].needs { result.has(need) == (@steps[id].start < @steps[need].end) }
  claim every need in result { @steps[id].needs.has(need) }

  @steps[id].needs.filter(need => @steps[need].end > @steps[id].start)
}

// Whether the step is flagged as bad data.
pub fn Build.is_flagged(self, id: StepId) -> Bool {
  require id < @steps.size
  claim result == any need in @steps[id].needs { @steps[id].start < @steps[need].end }

  not @unfinished_needs(id).is_empty()
}
