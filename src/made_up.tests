// Small builds for tests. The generated ones have few numbers, so that ties are common.
import ./build { Build, Step, StepId }
import ./build_log

pub type Few = Int where 0 <= it <= 3
pub type Brief = Int where 0 <= it <= 12

// Each of `needs_back` names a prerequisite by how many steps lie between it and this one.
pub data Sketch {
  worker: Few,
  delay: Brief,
  duration: Brief,
  needs_back: List<Few>,
  is_skewed: Bool,
}

pub type Sketches = List<Sketch> where it.size > 0

// With `allow_bad_data`, a skewed step starts without waiting for its prerequisites.
pub fn build_of(sketches: Sketches, allow_bad_data: Bool) -> Build {
  var steps = List<Step>()
  for id, sketch in sketches {
    needs = Set.of(sketch.needs_back.filter_map(back => StepId.of(id - 1 - back))).keys()
    waits = not (allow_bad_data and sketch.is_skewed)
    ready = if waits { needs.map(need => steps[need].end).max() else 100 } else { 100 }
    start = ready + sketch.delay
    steps.push(Step {
      name: "s{id}",
      worker: "w{sketch.worker}",
      start,
      end: start + sketch.duration,
      needs,
    })
  }

  Build(steps)
}

// Makes most steps end together with another, as in a log that's kept in whole seconds.
pub fn with_many_ties(take sketches: Sketches) -> Sketches {
  for at in 0..sketches.size {
    sketches[at].delay %= 2
    sketches[at].duration %= 3
  }

  sketches
}

// This is spelled out, and not made from `build_log.columns`, so that the tests check those.
pub const header = "step,worker,start,end,needs\n"

// Reads the rows that follow a log's header.
pub fn build_from(rows: [Text]) -> Build {
  build_log.parse(header + rows.join("\n")) catch e {
    panic("the test's log is unusable: {e.message}")
  }
}

// Writes the log that a build could have come from. Its names mustn't need quotes.
pub fn log_of(build: Build) -> Text {
  var log: Text = header
  for step in build.steps {
    needs = step.needs.map(need => build.steps[need].name).join(";")
    log.add("{step.name},{step.worker},{step.start},{step.end},{needs}\n")
  }

  log
}

// At a width of 1400, this has a pixel for every 10 ms.
pub fn small_build() -> Build {
  build_from([
    "gen,w1,0,1000,", "a,w2,0,10,", "b,w2,10,20,", "hog,w2,100,3000,", "link,w2,3000,9800,gen;a",
  ])
}

// The chain counts half of stamp's queueing, and none of its running.
pub fn skewed_build() -> Build {
  build_from(["compile,w1,0,5000,", "stamp,w1,5200,5210,compile", "link,w2,5100,9800,stamp"])
}

// This is too long for the waterfall to list. Step n queues for 1 ms and runs for n ms.
pub fn long_chain() -> Build {
  var rows: List<Text> = ["s0,w,0,0,"], now = 0
  for n in 1..25 {
    rows.push("s{n},w,{now + 1},{now + 1 + n},s{n - 1}")
    now += 1 + n
  }

  build_from(rows)
}
