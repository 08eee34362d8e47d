// Small builds for generated tests. Their numbers are few, so that ties are common.
import ./build { Build, Step, StepId }
import ./build_log

pub type Few = Int where 0 <= it <= 3
pub type Brief = Int where 0 <= it <= 12

// Each of `needs_back` names a prerequisite by how many steps lie between it and this one.
pub data Sketch {
  worker: Few,
  delay: Brief,
  duration: Brief,
  needs_back: List<Few>,
  is_skewed: Bool,
}

pub type Sketches = List<Sketch> where it.size > 0

// With `allow_bad_data`, a skewed step starts without waiting for its prerequisites.
pub fn build_of(sketches: Sketches, allow_bad_data: Bool) -> Build {
  var steps = List<Step>()
  for id, sketch in sketches {
    needs = Set.of(sketch.needs_back.filter_map(back => StepId.of(id - 1 - back))).keys()
    waits = not (allow_bad_data and sketch.is_skewed)
    ready = if waits { needs.map(need => steps[need].end).max() else 100 } else { 100 }
    start = ready + sketch.delay
    steps.push(Step {
      name: "s{id}",
      worker: "w{sketch.worker}",
      start,
      end: start + sketch.duration,
      needs,
    })
  }

  Build(steps)
}

// Makes most steps end together with another, as in a log that's kept in whole seconds.
pub fn with_many_ties(take sketches: Sketches) -> Sketches {
  for at in 0..sketches.size {
    sketches[at].delay %= 2
    sketches[at].duration %= 3
  }

  sketches
}

// Reads rows of step,worker,start,end,needs.
pub fn build_from(rows: [Text]) -> Build {
  build_log.parse("step,worker,start,end,needs\n" + rows.join("\n")) catch e {
    panic("the test's log is unusable: {e.message}")
  }
}

// Writes the log that a build could have come from. Its names mustn't need quotes.
pub fn log_of(build: Build) -> Text {
  var log = "step,worker,start,end,needs\n"
  for step in build.steps {
    needs = step.needs.map(need => build.steps[need].name).join(";")
    log.add("{step.name},{step.worker},{step.start},{step.end},{needs}\n")
  }

  log
}
