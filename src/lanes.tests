import ./made_up { Few, Sketches, build_from, build_of }

test "workers are in order of name, with numbers by value" {
  build =
    build_from(["a,w10,0,1,", "b,w2,0,1,", "c,mac,0,1,", "d,11,0,1,", "e,9,0,1,", "f,é1,0,1,"])
  expect lay_out(build).lanes.map(lane => lane.worker) == ["9", "11", "mac", "w2", "w10", "é1"]
}

test "leading zeros don't change a number's value" {
  build = build_from([
    "a,w01,0,1,", "b,w2,0,1,", "c,w10,0,1,", "d,w007,0,1,", "e,w00,0,1,", "f,w,0,1,", "g,w1,0,1,",
  ])
  expect lay_out(build).lanes.map(lane => lane.worker)
    == ["w", "w00", "w01", "w1", "w2", "w007", "w10"]
}

test "a lower number comes first, however it's padded" (a: u16, b: u16, widths: [Few; 2]) {
  expect a >= b
    or natural_key("w{Int(a).zero_pad(widths[0] * 2)}")
      < natural_key("w{Int(b).zero_pad(widths[1] * 2)}")
}

test "a worker only gets another row for steps that overlap" {
  build = build_from(["a,w1,0,5,", "b,w1,5,9,", "c,w1,6,12,", "d,w1,12,13,", "e,w2,20,21,"])
  layout = lay_out(build)
  expect layout.row_of == [0, 0, 1, 0, 2] and layout.row_count == 3
  expect layout.lanes.map(lane => (lane.first_row, lane.row_count)) == [(0, 2), (2, 1)]
}

test "each step is in its worker's lane, and covers no other" (sketches: Sketches) {
  build = build_of(sketches, allow_bad_data: true)
  layout = lay_out(build)
  for id, step in build.steps {
    row = layout.row_of[id]
    owners = layout.lanes.filter(lane => lane.first_row <= row < lane.first_row + lane.row_count)
    expect owners.map(lane => lane.worker) == [step.worker] and owners[0].steps.has(id)
    for other_id, other in build.steps[..id] {
      if layout.row_of[other_id] == row {
        expect other.end <= step.start or step.end <= other.start
      }
    }
  }
}

test "a step goes in the first of its worker's rows that's free" (sketches: Sketches) {
  build = build_of(sketches, allow_bad_data: true)
  layout = lay_out(build)
  for lane in layout.lanes {
    expect lane.steps.map(id => layout.row_of[id]).max() == lane.first_row + lane.row_count - 1
    for at, id in lane.steps {
      for row in lane.first_row..layout.row_of[id] {
        expect lane.steps[..at].any(
          other => layout.row_of[other] == row and build.steps[other].end > build.steps[id].start
        )
      }
    }
  }
}
