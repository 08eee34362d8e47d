import random
import ./build { max_time }
import ./made_up { Few, Sketches, build_from, build_of, with_many_ties }
import ./plain_schedule

test "a step that takes no time frees its worker and its dependents before the next choice" {
  build = build_from(["stamp,w,0,0,", "link,w,1,1,stamp", "docs,w,2,2,"])
  expect make(build, durations: [0, 5, 7], ranks: [0, 1, 2], worker_count: 2).runs == [
    Run { worker: 0, start: 0, end: 0 },
    Run { worker: 0, start: 0, end: 5 },
    Run { worker: 1, start: 0, end: 7 },
  ]
}

test "a step that takes no time still waits for a worker" {
  build = build_from(["compile,w,0,0,", "stamp,w,1,1,"])
  expect make(build, durations: [5, 0], ranks: [0, 1], worker_count: 1).runs[1].start == 5
}

test "a schedule can end at the last time that has 15 digits, and no later" {
  build = build_from(["a,w,0,0,", "b,w,1,1,"])
  expect make(build, [max_time - 1, 1], ranks: [0, 1], worker_count: 1).length() == max_time
  expect make(build, [max_time, 1], ranks: [0, 1], worker_count: 1) fails TooLong {}
}

test "the schedule is the one that a plain version works out" (
  sketches: Sketches,
  spare_workers: Few,
  seed: u64,
) {
  for variant in [sketches, with_many_ties(sketches)] {
    build = build_of(variant, allow_bad_data: true)
    durations: List<Size> = build.steps.map(step => step.end - step.start)
    var ranks: List<Size> = List.filled_by(build.steps.size, id => id), rng = random.new(seed)
    rng.shuffle(edit ranks)
    workers = spare_workers + 1
    expect make(build, durations, ranks, workers) == plain_schedule.make(
      build.steps,
      durations,
      workers,
      ready => ready.min_by(id => ranks[id]),
    )
  }
}
