import ./build_log

test "the sample is a clean log of thousands of steps and about forty minutes" {
  build = build_log.parse(log())
  expect build.steps.size == plan_jobs().size and build.steps.size > 2000
  expect 39 * 60_000 < build.length() < 41 * 60_000
  for id in 0..build.steps.size { expect not build.is_flagged(id) }
}
