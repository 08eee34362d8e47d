// Lays the steps out by worker.
import ./build { Build, StepId, Time }

// A worker gets more than one row only if it ran steps side by side.
pub data Lane { worker: Text, first_row: Size, row_count: Size, steps: List<StepId> }

// `row_of` has each step's row, counting from the top of the first lane.
pub data Layout { lanes: List<Lane>, row_of: List<Size>, row_count: Size }

pub fn lay_out(build: Build) -> Layout {
  var by_worker = Map<Text, List<StepId>>()
  for id, step in build.steps { by_worker.get_or_insert(step.worker, []).push(id) }

  var layout = Layout { lanes: [], row_of: List.filled(build.steps.size, 0), row_count: 0 }
  for worker in by_worker.keys().sorted_by(name => natural_key(name)) {
    steps = by_worker[worker].sorted_by(id => (build.steps[id].start, build.steps[id].end))
    var free_at = List<Time>()
    for id in steps {
      step = build.steps[id]
      row = free_at.find_where(time => time <= step.start) else free_at.size
      if row == free_at.size { free_at.push(step.end) } else { free_at[row] = step.end }
      layout.row_of[id] = layout.row_count + row
    }

    layout.lanes.push(Lane { worker, first_row: layout.row_count, row_count: free_at.size, steps })
    layout.row_count += free_at.size
  }

  layout
}

// Sorts a name by the number at its end, so that "w2" comes before "w10" and "w007".
fn natural_key(name: Str) -> (Text, Int, Text, Text) {
  digits_at = name.bytes.find_last_where(byte => not byte.is_digit()).map(at => at + 1) else 0
  number = name[name.skip(digits_at, "0")..]
  (name[..digits_at], number.size, number, name)
}
