// Lays the steps out by worker.
import ./activity { Activity }
import ./build { Build, Step, StepId, Time }

// How many workers may have a lane of their own.
pub type LaneLimit = Int where 1 <= it <= 1_000_000

// A worker gets more than one row only if it ran steps side by side.
pub data Lane { worker: Text, first_row: Size, row_count: Size, steps: List<StepId> }

// One row, below the other lanes, for all the workers that have none of their own.
pub data SharedLane { row: Size, worker_count: Size, step_count: Size }

// `row_of` has each step's row, counting from the top of the first lane.
pub data Layout { lanes: List<Lane>, row_of: List<Size>, row_count: Size, shared_lane: SharedLane? }

pub fn lay_out(build: Build) -> Layout {
  var by_worker = Map<Text, List<StepId>>()
  for id, step in build.steps { by_worker.get_or_insert(step.worker, []).push(id) }

  var layout = Layout {
    lanes: [],
    row_of: List.filled(build.steps.size, 0),
    row_count: 0,
    shared_lane: none,
  }

  for worker in by_worker.keys().sorted_by(name => natural_key(name)) {
    steps = by_worker[worker].sorted_by(id => (build.steps[id].start, build.steps[id].end))
    var rows = Rows {}
    for id in steps {
      layout.row_of[id] = layout.row_count + rows.place(build.steps[id])
    }

    layout.lanes.push(Lane { worker, first_row: layout.row_count, row_count: rows.count(), steps })
    layout.row_count += rows.count()
  }

  layout
}

// Leaves the busiest workers their lanes, and moves the others' steps to a shared one.
pub fn Layout.keep_busiest(edit self, limit: LaneLimit, build: Build, load: Activity) {
  require @shared_lane is none

  // There's at most one lane more than the limit, and it has the other workers in a single row.
  claim if (old @lanes).size <= limit {
    identical(self, old self)
  } else {
    @lanes.size == limit
      and @shared_lane is some(lane)
      and lane.worker_count == (old @lanes).size - limit
      and lane.row == @lanes.sum(each => each.row_count)
      and @row_count == lane.row + 1
  }

  // No worker loses its lane to one that was less busy.
  claim every kept in @lanes {
    every other in old @lanes {
      @lanes.any(lane => lane.worker == other.worker)
        or load.busy_ms(build, other.worker) <= load.busy_ms(build, kept.worker)
    }
  }

  if @lanes.size <= limit { return }

  busy_ms = @lanes.map(lane => load.busy_ms(build, lane.worker))
  busiest = pick_busiest(busy_ms, limit)
  kept = busiest.map(at => @lanes[at])
  shared_row = kept.sum(lane => lane.row_count)
  shared_lane = SharedLane {
    row: shared_row,
    worker_count: @lanes.size - limit,
    step_count: @row_of.size - kept.sum(lane => lane.steps.size),
  }

  var lanes = List<Lane>(), row_of = List.filled(@row_of.size, shared_lane.row), first_row = 0
  for at, lane in kept {
    invariant lanes.size == at and every done in 0..at { lanes[done].worker == kept[done].worker }

    for id in lane.steps { row_of[id] = first_row + @row_of[id] - lane.first_row }
    lanes.push(Lane { ..lane, first_row })
    first_row += lane.row_count
  }

  prove every at, lane in lanes { lane.worker == @lanes[busiest[at]].worker }
  prove every at in busiest { lanes.any(lane => lane.worker == @lanes[at].worker) }
  prove every at, lane in lanes { load.busy_ms(build, lane.worker) == busy_ms[busiest[at]] }
  self = Layout { lanes, row_of, row_count: shared_row + 1, shared_lane }
}

// Returns the positions of the greatest times, in order. A tie goes to the earlier position.
fn pick_busiest(busy_ms: [Int], count: Size) -> List<Int> {
  claim result.size == min(busy_ms.size, count)
  claim every at in result { 0 <= at < busy_ms.size }
  claim every at in 1..result.size { result[at - 1] < result[at] }
  claim every kept in result {
    every other, ms in busy_ms {
      result.has(other) or ms < busy_ms[kept] or (ms == busy_ms[kept] and kept < other)
    }
  }

  var ranking = List.filled_by(busy_ms.size, at => at)
  ranking.sort_by(at => (-busy_ms[at], at))
  ranking.first_items(count).sorted()
}

// One worker's rows. Each that's in use is paired with the time that it's free again.
type Rows { in_use: Heap<(Time, Size)> = Heap(), free: Heap<Size> = Heap() }

fn Rows.count(self) -> Size { @in_use.size + @free.size }

// Gives the step the first row that's free, or else a new one. Steps have to come in order of
// start.
fn Rows.place(edit self, step: Step) -> Size {
  while @in_use.peek() is some((until, freed)) and until <= step.start {
    @free.push(freed, (a, b) => a < b)
    @in_use.pop((a, b) => a < b)
  }

  row = @free.pop((a, b) => a < b) else @count()
  @in_use.push((step.end, row), (a, b) => a < b)
  row
}

// Sorts a name by the number at its end, so that "w2" comes before "w10" and "w007".
fn natural_key(name: Str) -> (Text, Int, Text, Text) {
  digits_at = name.bytes.find_last_where(byte => not byte.is_digit()).map(at => at + 1) else 0
  number = name[name.skip(digits_at, "0")..]
  (name[..digits_at], number.size, number, name)
}
