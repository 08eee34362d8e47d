import ./build { Step }
import ./made_up { Brief, Few, Sketches, build_from, build_of, with_many_ties }
import ./plain_schedule

fn plain_worker_count(build: Build) -> Size {
  var most = 1
  for now in build.start..build.finish {
    most = max(most, build.steps.count(step => step.start <= now < step.end))
  }

  most
}

// Each pattern has to be a lone star, or a name.
fn plain_duration(step: Step, scales: [ScaleOption]) -> Size {
  last = scales.last_where(scale => scale.pattern == "*" or scale.pattern == step.name)
  (step.end - step.start) * (last?.percent else 100) / 100
}

fn plain_work_ahead(steps: [Step], durations: [Size]) -> List<Int> {
  var ahead = List.filled(steps.size, 0)
  for id in reverse 0..steps.size {
    var greatest = 0
    for other, step in steps {
      if step.needs.has(id) { greatest = max(greatest, ahead[other]) }
    }

    ahead[id] = durations[id] + greatest
  }

  ahead
}

fn first_recorded(steps: [Step], ready: [StepId]) -> StepId? {
  var tied = copy ready
  earliest_start = tied.map(id => steps[id].start).min()
  tied.retain(id => steps[id].start == earliest_start)
  earliest_end = tied.map(id => steps[id].end).min()
  tied.retain(id => steps[id].end == earliest_end)
  tied.min_by(id => steps[id].name.char_list())
}

fn plain_replay(build: Build, changes: Changes) -> Replay {
  worker_count: Size = changes.workers else plain_worker_count(build)
  durations = build.steps.map(step => plain_duration(step, changes.scales))
  ahead = plain_work_ahead(build.steps, durations)
  Replay {
    worker_count,
    schedule: plain_schedule.make(build.steps, durations, worker_count, ready => {
      longest = ready.filter(id => ready.all(other => ahead[other] <= ahead[id]))
      first_recorded(build.steps, if changes.order is :longest { longest } else { ready })
    }),
    without_queueing: ahead.max() else panic("there are steps"),
  }
}

test "the replay is the one that a plain version works out" (
  sketches: Sketches,
  workers: Few,
  scaled: List<(Few, Brief)>,
  order: Order,
) {
  scales = scaled.map(((id, share)) => {
    ScaleOption { pattern: if 0 < id < sketches.size { "s{id}" } else { "*" }, percent: share * 15 }
  })

  changes = Changes { workers: WorkerCount.of(workers), scales, order }
  for variant in [sketches, with_many_ties(sketches)] {
    build = build_of(variant, allow_bad_data: true)
    expect run(build, changes) == plain_replay(build, changes)
  }
}

test "with a worker for each step, a replay takes the time with no queueing" (sketches: Sketches) {
  build = build_of(sketches, allow_bad_data: true)
  replay = run(build, Changes { workers: build.steps.size })
  expect replay.schedule.length() == replay.without_queueing
}

test "the default workers are the most steps that ran at once, and at least 1" {
  expect run(build_from(["a,box,0,5,", "b,box,4,9,"]), Changes {}).worker_count == 2
  expect run(build_from(["a,w1,0,5,", "b,w2,5,9,", "c,w3,3,3,"]), Changes {}).worker_count == 1
  expect run(build_from(["a,w1,3,3,", "b,w2,3,3,"]), Changes {}).worker_count == 1
}

fn chosen_names(build: Build, changes: Changes) -> List<Text> {
  run(build, changes).schedule.chosen.map(id => build.steps[id].name)
}

test "the earliest start is preferred, then the earliest end, then the first name" {
  build = build_from(["é,w,1,3,", "a,w,1,3,", "B,w,1,3,", "y,w,1,2,", "z,w,0,9,"])
  expect chosen_names(build, Changes {}) == ["z", "y", "B", "a", "é"]
}

test "a prerequisite that ran late isn't preferred for the sake of the step that needs it" {
  build = build_from(["early,w,0,1,late", "middle,w,2,3,", "late,w,4,5,"])
  expect chosen_names(build, Changes {}) == ["middle", "late", "early"]
}
