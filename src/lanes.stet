// Lays the steps out by worker.
import ./build { Build, Step, StepId, Time }

// A worker gets more than one row only if it ran steps side by side.
pub data Lane { worker: Text, first_row: Size, row_count: Size, steps: List<StepId> }

// `row_of` has each step's row, counting from the top of the first lane.
pub data Layout { lanes: List<Lane>, row_of: List<Size>, row_count: Size }

pub fn lay_out(build: Build) -> Layout {
  var by_worker = Map<Text, List<StepId>>()
  for id, step in build.steps { by_worker.get_or_insert(step.worker, []).push(id) }

  var layout = Layout { lanes: [], row_of: List.filled(build.steps.size, 0), row_count: 0 }
  for worker in by_worker.keys().sorted_by(name => natural_key(name)) {
    steps = by_worker[worker].sorted_by(id => (build.steps[id].start, build.steps[id].end))
    var rows = Rows {}
    for id in steps {
      layout.row_of[id] = layout.row_count + rows.place(build.steps[id])
    }

    layout.lanes.push(Lane { worker, first_row: layout.row_count, row_count: rows.count(), steps })
    layout.row_count += rows.count()
  }

  layout
}

// One worker's rows. Each that's in use is paired with the time that it's free again.
type Rows { in_use: Heap<(Time, Size)> = Heap(), free: Heap<Size> = Heap() }

fn Rows.count(self) -> Size { @in_use.size + @free.size }

// Gives the step the first row that's free, or else a new one. Steps have to come in order of
// start.
fn Rows.place(edit self, step: Step) -> Size {
  while @in_use.peek() is some((until, freed)) and until <= step.start {
    @free.push(freed, (a, b) => a < b)
    @in_use.pop((a, b) => a < b)
  }

  row = @free.pop((a, b) => a < b) else @count()
  @in_use.push((step.end, row), (a, b) => a < b)
  row
}

// Sorts a name by the number at its end, so that "w2" comes before "w10" and "w007".
fn natural_key(name: Str) -> (Text, Int, Text, Text) {
  digits_at = name.bytes.find_last_where(byte => not byte.is_digit()).map(at => at + 1) else 0
  number = name[name.skip(digits_at, "0")..]
  (name[..digits_at], number.size, number, name)
}
