// Lays the steps out by worker.
import ./activity { BusyTimes }
import ./build { Build, Step, StepId, Time }
import ./traced { Kind, Traced, rank_of }

// How many workers may have a lane of their own.
pub type LaneLimit = Int where 1 <= it <= 1_000_000

// A worker gets more than one row only if it ran steps side by side.
pub data Lane { worker: Text, first_row: Size, row_count: Size, steps: List<StepId> }

// A lane below the others, for all the workers that have none of their own. It has a row for each
// kind of step that it holds.
pub data SharedLane { first_row: Size, rows: List<Kind>, worker_count: Size, steps: List<StepId> }

fn SharedLane.row_for(self, kind: Kind) -> Size? { @first_row + try @rows.find(kind) }

// `row_of` has each step's row, counting from the top of the first lane.
pub data Layout { lanes: List<Lane>, row_of: List<Size>, row_count: Size, shared_lane: SharedLane? }

// Returns the shared lane's row for steps that are neither on the chain nor flagged.
pub fn Layout.merging_row(self) -> Size? { @shared_lane?.row_for(:rest) }

// Returns, for each step, whether it's in the shared lane.
pub fn Layout.which_are_shared(self) -> List<Bool> {
  var is_shared = List.filled(@row_of.size, false)
  if @shared_lane is some(lane) {
    for id in lane.steps { is_shared[id] = true }
  }

  is_shared
}

pub fn lay_out(build: Build) -> Layout {
  var by_worker = Map<Text, List<StepId>>()
  for id, step in build.steps { by_worker.get_or_insert(step.worker, []).push(id) }

  var layout = Layout {
    lanes: [],
    row_of: List.filled(build.steps.size, 0),
    row_count: 0,
    shared_lane: none,
  }

  for worker in by_worker.keys().sorted_by(name => natural_key(name)) {
    steps = by_worker[worker].sorted_by(id => (build.steps[id].start, build.steps[id].end))
    var rows = Rows {}
    for id in steps {
      layout.row_of[id] = layout.row_count + rows.place(build.steps[id])
    }

    layout.lanes.push(Lane { worker, first_row: layout.row_count, row_count: rows.count(), steps })
    layout.row_count += rows.count()
  }

  layout
}

// The lane has each step that's in none of the others. Steps of one kind are in one of its rows,
// and the kinds are in order, so that no step can cover one of another kind.
spec fn keeps_kinds_apart(
  traced: Traced,
  others: [Lane],
  lane: SharedLane,
  row_of: [Size],
) -> Bool {
  (every id in 0..traced.build.steps.size {
    lane.steps.has(id) != others.any(own => own.steps.has(id))
  })
    and (every id in lane.steps {
      id < row_of.size and lane.first_row <= row_of[id] < lane.first_row + lane.rows.size
    })
    and every a in lane.steps {
      every b in lane.steps {
        (row_of[a] < row_of[b])
          == (rank_of(traced.build, traced.links, a) < rank_of(traced.build, traced.links, b))
      }
    }
}

// Leaves the busiest workers their lanes, and moves the others' steps to a shared one.
pub fn Layout.keep_busiest(edit self, limit: LaneLimit, traced: Traced, busy_times: BusyTimes) {
  require @shared_lane is none

  // There's at most one lane more than the limit, and it has the other workers, in the last rows.
  claim if (old @lanes).size <= limit {
    identical(self, old self)
  } else {
    @lanes.size == limit
      and @shared_lane is some(lane)
      and lane.worker_count == (old @lanes).size - limit
      and lane.first_row == @lanes.sum(each => each.row_count)
      and @row_count == lane.first_row + lane.rows.size
      and lane.rows.size <= 3
  }

  claim if @shared_lane is some(lane) { keeps_kinds_apart(traced, @lanes, lane, @row_of) }

  // No worker loses its lane to one that was less busy.
  claim every kept in @lanes {
    every other in old @lanes {
      @lanes.any(lane => lane.worker == other.worker)
        or busy_times.busy_ms(traced.build, other.worker)
          <= busy_times.busy_ms(traced.build, kept.worker)
    }
  }

  if @lanes.size <= limit { return }

  busy_ms = @lanes.map(lane => busy_times.busy_ms(traced.build, lane.worker))
  busiest = pick_busiest(busy_ms, limit)
  var row_of = copy @row_of
  lanes = move_up(edit row_of, busiest.map(at => @lanes[at]))
  prove every at, lane in lanes { lane.worker == @lanes[busiest[at]].worker }
  prove every at in busiest { lanes.any(lane => lane.worker == @lanes[at].worker) }
  prove every at, lane in lanes {
    busy_times.busy_ms(traced.build, lane.worker) == busy_ms[busiest[at]]
  }

  shared_lane = make_shared_lane(edit row_of, traced, lanes, worker_count: @lanes.size - limit)
  row_count = shared_lane.first_row + shared_lane.rows.size
  self = Layout { lanes, row_of, row_count, shared_lane }
}

// Returns the lanes with no rows between them, and moves their steps to match.
fn move_up(edit row_of: [Size], kept: [Lane]) -> List<Lane> {
  claim result.size == kept.size and every at, lane in result { lane.worker == kept[at].worker }

  var lanes = List<Lane>(), first_row = 0
  for lane in kept {
    for id in lane.steps { row_of[id] = first_row + row_of[id] - lane.first_row }
    lanes.push(Lane { ..lane, first_row })
    first_row += lane.row_count
  }

  lanes
}

// Moves each step that's in none of the kept lanes to its kind's row, in a lane below them.
fn make_shared_lane(
  edit row_of: [Size],
  traced: Traced,
  kept: [Lane],
  worker_count: Size,
) -> SharedLane {
  claim keeps_kinds_apart(traced, kept, result, row_of)
  claim result.first_row == kept.sum(own => own.row_count) and result.rows.size <= 3
  claim result.worker_count == worker_count

  var placed = Set<StepId>()
  for at, own in kept {
    invariant every id: StepId { placed.has(id) == kept[..at].any(each => each.steps.has(id)) }

    placed.extend(own.steps)
  }

  steps = List.filled_by(traced.build.steps.size, id => StepId(id)).filter(id => not placed.has(id))
  prove every id in 0..traced.build.steps.size { steps.has(id) != placed.has(id) }

  lane = SharedLane {
    first_row: kept.sum(own => own.row_count),
    rows: Kind.all.filter(kind => steps.any(id => traced.kind_of[id] == kind)),
    worker_count,
    steps,
  }

  prove every id in lane.steps {
    Int(traced.kind_of[id]) == rank_of(traced.build, traced.links, id)
  }

  prove every later in 0..lane.rows.size {
    every earlier in 0..later { Int(lane.rows[earlier]) < Int(lane.rows[later]) }
  }

  for at, id in lane.steps {
    invariant every done in lane.steps[..at] {
      done < row_of.size and lane.rows.get(row_of[done] - lane.first_row) == traced.kind_of[done]
    }

    row_of[id] = lane.row_for(traced.kind_of[id]) else panic("each kind has a row")
  }

  lane
}

// Returns the positions of the greatest times, in order. A tie goes to the earlier position.
fn pick_busiest(busy_ms: [Int], count: Size) -> List<Int> {
  claim result.size == min(busy_ms.size, count)
  claim every at in result { 0 <= at < busy_ms.size }
  claim every at in 1..result.size { result[at - 1] < result[at] }
  claim every kept in result {
    every other, ms in busy_ms {
      result.has(other) or ms < busy_ms[kept] or (ms == busy_ms[kept] and kept < other)
    }
  }

  var ranking = List.filled_by(busy_ms.size, at => at)
  ranking.sort_by(at => (-busy_ms[at], at))
  ranking.first_items(count).sorted()
}

// One worker's rows. Each that's in use is paired with the time that it's free again.
type Rows { in_use: Heap<(Time, Size)> = Heap(), free: Heap<Size> = Heap() }

fn Rows.count(self) -> Size { @in_use.size + @free.size }

// Gives the step the first row that's free, or else a new one. Steps have to come in order of
// start.
fn Rows.place(edit self, step: Step) -> Size {
  while @in_use.peek() is some((until, freed)) and until <= step.start {
    @free.push(freed, (a, b) => a < b)
    @in_use.pop((a, b) => a < b)
  }

  row = @free.pop((a, b) => a < b) else @count()
  @in_use.push((step.end, row), (a, b) => a < b)
  row
}

// Sorts a name by the number at its end, so that "w2" comes before "w10" and "w007".
fn natural_key(name: Str) -> (Text, Int, Text, Text) {
  digits_at = name.bytes.find_last_where(byte => not byte.is_digit()).map(at => at + 1) else 0
  number = name[name.skip(digits_at, "0")..]
  (name[..digits_at], number.size, number, name)
}
