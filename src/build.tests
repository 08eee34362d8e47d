fn step(start: Time, end: Time, take needs: List<StepId> = []) -> Step {
  Step { name: "step", worker: "worker", start, end, needs }
}

test "a build runs from its first start to its last end" {
  build = Build([step(130, 190), step(100, 120), step(140, 150)])
  expect (build.start, build.finish, build.length()) == (100, 190, 90)
}

test "a step is ready when its last prerequisite ends, or else when the build begins" {
  build = Build([step(100, 150), step(110, 120), step(170, 180, [0, 1])])
  expect build.blocker(2) == 0 and build.ready(2) == 150
  expect build.blocker(1) is none and build.ready(1) == 100
}

test "starting just as a prerequisite ends is fine, and a millisecond sooner is flagged" {
  build = Build([step(0, 50), step(50, 60, [0]), step(49, 60, [0])])
  expect not build.is_flagged(1)
  expect build.is_flagged(2) and build.unfinished_needs(2) == [0]
}

test "clock skew doesn't turn into queueing" {
  build = Build([step(0, 60_000), step(59_998, 70_000, [0])])
  expect build.blocker(1) == 0 and build.ready(1) == 59_998
}

test "a prerequisite that ran later is flagged, and the step waits for it until it starts" {
  build = Build([step(0, 10), step(80, 90), step(30, 40, [0, 1])])
  expect build.unfinished_needs(2) == [1]
  expect build.blocker(2) == 1 and build.ready(2) == 30
}
