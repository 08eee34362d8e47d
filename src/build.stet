// A finished build: its steps, when each became ready, and which records can't be true.

// This is over 30,000 years, so it covers every timestamp, and no difference can overflow.
pub const max_time = 999_999_999_999_999

// Milliseconds on the log's own clock, whose zero can be anywhere.
pub type Time = Int where -max_time <= it <= max_time

// A position in `Build.steps`.
pub type StepId = Size

pub data Step { name: Text, worker: Text, start: Time, end: Time, needs: List<StepId> = [] }
  where start <= end

// Every step comes after its prerequisites, so following them always comes to an end.
pub type Build {
  pub readonly steps: List<Step>,
  pub readonly start: Time,
  pub readonly finish: Time,
}
  claim every id, step in @steps {
    every need in step.needs { need < id }
  }
  claim every step in @steps { @start <= step.start and step.end <= @finish }
  claim any step in @steps { step.start == @start }
  claim any step in @steps { step.end == @finish }

pub fn Build.new(take steps: List<Step>) -> Build {
  require steps.size > 0
  require every id, step in steps {
    every need in step.needs { need < id }
  }

  claim result.steps == old steps

  start = steps.min_by(step => step.start)?.start else panic("there's at least one step")
  finish = steps.max_by(step => step.end)?.end else panic("there's at least one step")
  Build { steps, start, finish }
}

pub fn Build.length(self) -> Int { @finish - @start }

// The reader puts good data in this order.
pub spec fn Build.is_in_order_of_start(self) -> Bool {
  every later in 0..@steps.size {
    every earlier in 0..later { @steps[earlier].start <= @steps[later].start }
  }
}

// Returns the prerequisite that ended last, even if the step is recorded as starting before it.
pub fn Build.blocker(self, id: StepId) -> StepId? {
  require id < @steps.size
  claim if result is some(blocker) { @steps[id].needs.has(blocker) }
  claim every need in @steps[id].needs {
    result is some(blocker) and @steps[need].end <= @steps[blocker].end
  }

  // A tie goes to the later step.
  claim every need in @steps[id].needs {
    if result is some(blocker) and @steps[need].end == @steps[blocker].end { need <= blocker }
  }

  @steps[id].needs.max_by(need => (@steps[need].end, need))
}

// Returns when the step stopped waiting for its prerequisites, and began to queue.
pub fn Build.ready(self, id: StepId) -> Time {
  require id < @steps.size

  // No wait is negative, even in bad data.
  claim @start <= result <= @steps[id].start

  // In good data, it's when the last prerequisite ended, or else when the build began.
  claim if not @is_flagged(id) {
    every need in @steps[id].needs { @steps[need].end <= result }
  }

  claim if not @is_flagged(id) and @steps[id].needs.size > 0 {
    any need in @steps[id].needs { @steps[need].end == result }
  }

  claim if @steps[id].needs.is_empty() { result == @start }

  // A step that started early never queued.
  claim if @is_flagged(id) { result == @steps[id].start }

  blocker = @blocker(id) else return @start
  min(@steps[blocker].end, @steps[id].start)
}

// Returns the prerequisites that are recorded as ending after the step started.
pub fn Build.unfinished_needs(self, id: StepId) -> List<StepId> {
  require id < @steps.size
  claim every need in @steps[id].needs { result.has(need) == (@steps[id].start < @steps[need].end) }
  claim every need in result { @steps[id].needs.has(need) }

  @steps[id].needs.filter(need => @steps[need].end > @steps[id].start)
}

// Whether the step is flagged as bad data.
pub fn Build.is_flagged(self, id: StepId) -> Bool {
  require id < @steps.size
  claim result == any need in @steps[id].needs { @steps[id].start < @steps[need].end }

  not @unfinished_needs(id).is_empty()
}
