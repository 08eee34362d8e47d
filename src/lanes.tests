import ./chain
import ./made_up { Few, Sketches, build_from, build_of, with_many_ties }

test "workers are in order of name, with numbers by value" {
  build =
    build_from(["a,w10,0,1,", "b,w2,0,1,", "c,mac,0,1,", "d,11,0,1,", "e,9,0,1,", "f,é1,0,1,"])
  expect lay_out(build).lanes.map(lane => lane.worker) == ["9", "11", "mac", "w2", "w10", "é1"]
}

test "leading zeros don't change a number's value" {
  build = build_from([
    "a,w01,0,1,", "b,w2,0,1,", "c,w10,0,1,", "d,w007,0,1,", "e,w00,0,1,", "f,w,0,1,", "g,w1,0,1,",
  ])
  expect lay_out(build).lanes.map(lane => lane.worker)
    == ["w", "w00", "w01", "w1", "w2", "w007", "w10"]
}

test "a lower number comes first, however it's padded" (a: u16, b: u16, widths: [Few; 2]) {
  expect a >= b
    or natural_key("w{Int(a).zero_pad(widths[0] * 2)}")
      < natural_key("w{Int(b).zero_pad(widths[1] * 2)}")
}

test "a worker only gets another row for steps that overlap" {
  build = build_from(["a,w1,0,5,", "b,w1,5,9,", "c,w1,6,12,", "d,w1,12,13,", "e,w2,20,21,"])
  layout = lay_out(build)
  expect layout.row_of == [0, 0, 1, 0, 2] and layout.row_count == 3
  expect layout.lanes.map(lane => (lane.first_row, lane.row_count)) == [(0, 2), (2, 1)]
}

test "each step is in its worker's lane, and covers no other" (sketches: Sketches) {
  build = build_of(sketches, allow_bad_data: true)
  layout = lay_out(build)
  for id, step in build.steps {
    row = layout.row_of[id]
    owners = layout.lanes.filter(lane => lane.first_row <= row < lane.first_row + lane.row_count)
    expect owners.map(lane => lane.worker) == [step.worker] and owners[0].steps.has(id)
    for other_id, other in build.steps[..id] {
      if layout.row_of[other_id] == row {
        expect other.end <= step.start or step.end <= other.start
      }
    }
  }
}

test "a step goes in the first of its worker's rows that's free" (sketches: Sketches) {
  build = build_of(sketches, allow_bad_data: true)
  layout = lay_out(build)
  for lane in layout.lanes {
    expect lane.steps.map(id => layout.row_of[id]).max() == lane.first_row + lane.row_count - 1
    for at, id in lane.steps {
      for row in lane.first_row..layout.row_of[id] {
        expect lane.steps[..at].any(
          other => layout.row_of[other] == row and build.steps[other].end > build.steps[id].start
        )
      }
    }
  }
}

fn busiest_of(build: Build, limit: LaneLimit) -> Layout {
  var layout = lay_out(build)
  layout.keep_busiest(limit, Traced(build), BusyTimes(build))
  layout
}

test "steps side by side count once toward the busiest, and a tie goes to the first lane" {
  build = build_from(["a,w1,0,20,", "b,w1,0,20,", "c,w10,0,30,", "d,w2,40,70,", "e,z,0,98,"])
  layout = busiest_of(build, 2)
  expect layout.lanes.map(lane => lane.worker) == ["w2", "z"]
  expect layout.shared_lane
    == SharedLane { first_row: 2, rows: [:rest], worker_count: 2, steps: [0, 1, 2] }
}

test "a lane that's kept moves up with all its rows" {
  build = build_from(["a,w1,0,1,", "b,w1,0,1,", "c,w2,0,9,", "d,w2,1,9,", "e,w3,2,9,"])
  layout = busiest_of(build, 2)
  expect layout.row_of == [3, 3, 0, 1, 2] and layout.row_count == 4
  expect layout.lanes.map(lane => (lane.first_row, lane.row_count)) == [(0, 2), (2, 1)]
}

test "the busiest keep their lanes, as if the others weren't there" (
  sketches: Sketches,
  has_ties: Bool,
  more_lanes: Few,
) {
  build = build_of(if has_ties { with_many_ties(sketches) } else { sketches }, allow_bad_data: true)
  limit = 1 + more_lanes
  workers = lay_out(build).lanes.map(lane => lane.worker)
  layout = busiest_of(build, limit)
  if workers.size <= limit {
    expect layout == lay_out(build)
    return
  }

  var busy = List.filled(workers.size, 0), kept = List<Text>()
  for at, worker in workers {
    for now in build.start..build.finish {
      busy[at] += Int(
        build.steps.any(step => step.worker == worker and step.start <= now < step.end)
      )
    }
  }

  for at, worker in workers {
    ahead = busy.count(ms => ms > busy[at]) + busy[..at].count(ms => ms == busy[at])
    if ahead < limit { kept.push(worker) }
  }

  own_steps = build.steps.filter(step => kept.has(step.worker))
  alone = lay_out(Build(own_steps.map(step => Step { ..step, needs: [] })))
  expect layout.lanes.map(
    lane => (lane.worker[..], lane.first_row, lane.row_count, lane.steps.size)
  ) == alone.lanes.map(lane => (lane.worker[..], lane.first_row, lane.row_count, lane.steps.size))

  ids = List.filled_by(build.steps.size, id => StepId(id))
  shared = ids.filter(id => not kept.has(build.steps[id].worker))
  on_chain = shared.filter(id => chain.find(build).any(link => link.step == id))
  flagged = shared.filter(id => build.is_flagged(id) and not on_chain.has(id))
  rest = shared.filter(id => not on_chain.has(id) and not flagged.has(id))
  rows = [(Kind.on_chain, on_chain), (Kind.flagged, flagged), (Kind.rest, rest)].filter(
    row => not row.1.is_empty()
  )
  expect layout.row_count == alone.row_count + rows.size
  expect layout.shared_lane == SharedLane {
    first_row: alone.row_count,
    rows: rows.map(row => row.0),
    worker_count: workers.size - limit,
    steps: shared,
  }

  for id, step in build.steps {
    own_row = own_steps.find_where(own => own.name == step.name).map(at => alone.row_of[at])
    row_if_shared = rows.find_where(row => row.1.has(id)).map(at => alone.row_count + at)
    expect layout.row_of[id] == (own_row else row_if_shared)
  }
}
