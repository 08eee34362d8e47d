import ./made_up { Sketches, build_from, build_of }

test "a handover isn't a peak, and neither is a step that takes no time" {
  activity = measure(build_from(["a,w1,0,5,", "b,w2,5,9,a", "stamp,w3,7,7,a"]))
  expect activity.busy_workers.peak() == 1 and activity.busy_workers.total(0, 9) == 9
  expect activity.blocked_steps.peak() == 2 and activity.blocked_steps.total(0, 9) == 10
  expect activity.queued_steps.peak() == 1 and activity.queued_steps.total(6, 9) == 1
}

test "a total can be larger than an Int" {
  rows = List.filled_by(5000, n => "s{n},w{n},-999999999999999,999999999999999,")
  build = build_from(rows)
  expect measure(build).busy_workers.total(build.start, build.finish) == i128(5000) * build.length()
}

test "the counts match a census of each millisecond" (sketches: Sketches) {
  build = build_of(sketches, allow_bad_data: true)
  activity = measure(build)
  for now in build.start..build.finish {
    var busy = Set<Text>(), queued = 0, blocked = 0
    for step in build.steps {
      is_held = step.needs.any(need => build.steps[need].end > now)
      if step.start <= now < step.end { busy.add(step.worker) }
      if now < step.start and is_held { blocked += 1 }
      if now < step.start and not is_held { queued += 1 }
    }

    expect activity.busy_workers.total(now, now + 1) == busy.size
    expect activity.queued_steps.total(now, now + 1) == queued
    expect activity.blocked_steps.total(now, now + 1) == blocked
  }
}

test "idle time matches a census of each millisecond in the queue" (sketches: Sketches) {
  build = build_of(sketches, allow_bad_data: true)
  busy_times = BusyTimes(build)

  // These are every step's whole time in the queue, and then the parts that the chain counts.
  uncut = List.filled_by(build.steps.size, id => {
    Link {
      step: id,
      ready: build.ready(id),
      start: build.steps[id].start,
      until: build.steps[id].end,
    }
  })

  for link in uncut + chain.find(build) {
    step = build.steps[link.step]
    var idle = 0
    for now in link.ready..link.start {
      is_busy =
        build.steps.any(other => other.worker == step.worker and other.start <= now < other.end)
      if not is_busy { idle += 1 }
    }

    expect busy_times.idle_while_queued(build, link) == idle
  }
}
