// Decides which steps are drawn as one bar.
part proofs/bars

import ./build { Build, StepId, Time }
import ./canvas { TimeScale }
import ./traced { Traced }

// A step is tiny if it's narrower than this.
pub const tiny_pixels = 4

pub data Bar { row: Size, start: Time, end: Time, steps: List<StepId> }

spec fn is_narrower(ms: Int, pixels: Int, scale: TimeScale) -> Bool {
  ms * scale.pixels < pixels * scale.ms
}

spec fn may_merge(traced: Traced, scale: TimeScale, in_merging_row: Bool, id: StepId) -> Bool {
  build = traced.build
  id < build.steps.size
    and (in_merging_row or is_narrower(build.steps[id].end - build.steps[id].start, 4, scale))
    and not traced.links.any(link => link.step == id)
    and not build.is_flagged(id)
}

// The bar is in its steps' row, from the start of the first to the latest of their ends.
spec fn is_in_place(build: Build, row_of: [Size], bar: Bar) -> Bool {
  bar.steps.size > 0
    and (every id in bar.steps { id < build.steps.size and row_of.get(id) == bar.row })
    and bar.start == build.steps[bar.steps[0]].start
    and (every id in bar.steps { build.steps[id].end <= bar.end })
    and any id in bar.steps { build.steps[id].end == bar.end }
}

// Merges each run of tiny steps in a row, and gives every other step a bar of its own.
// `merging_row` is the shared lane's row for steps that are neither on the chain nor flagged. Those
// can overlap, and merge whatever their length.
pub fn arrange(
  traced: Traced,
  row_of: [Size],
  scale: TimeScale,
  merging_row: Size? = none,
) -> List<Bar> {
  require every id, kind in traced.kind_of {
    if row_of[id] == merging_row { kind == :rest }
  }

  spec build = traced.build

  // Every step is in exactly one bar.
  claim is_permutation(result.flat_map(bar => bar.steps), range_list(0, build.steps.size))

  // A step on the chain, or one with bad data, is alone in its bar.
  claim every bar in result {
    every link in traced.links {
      if bar.steps.has(link.step) { bar.steps.size == 1 }
    }
  }

  claim every bar in result {
    every id in bar.steps {
      if build.is_flagged(id) { bar.steps.size == 1 }
    }
  }

  claim every bar in result { is_in_place(build, row_of, bar) }

  // The bars are in order, so neighbors in a row are neighbors in the list.
  claim every at in 1..result.size {
    (result[at - 1].row, result[at - 1].start) <= (result[at].row, result[at].start)
  }

  // Outside the merging row, only tiny steps are merged. Neighbors that may merge are only left a
  // pixel or more apart.
  claim every bar in result {
    bar.steps.size == 1
      or every id in bar.steps { may_merge(traced, scale, bar.row == merging_row, id) }
  }

  claim every at in 1..result.size {
    if result[at - 1].row == result[at].row
        and may_merge(traced, scale, result[at].row == merging_row, result[at - 1].steps[0])
        and may_merge(traced, scale, result[at].row == merging_row, result[at].steps[0]) {
      not is_narrower(result[at].start - result[at - 1].end, 1, scale)
    }
  }

  // A merged bar hides no idle time that's a pixel long.
  claim every bar in result {
    every at in 1..bar.steps.size {
      any earlier in 0..at {
        is_narrower(
          build.steps[bar.steps[at]].start - build.steps[bar.steps[earlier]].end,
          1,
          scale,
        )
      }
    }
  }

  // No step sticks out before its bar.
  claim every bar in result {
    every id in bar.steps { bar.start <= build.steps[id].start }
  }

  // In the merging row, steps are only in different bars if those are a pixel apart.
  claim every at, later in result {
    every earlier in result[..at] {
      if earlier.row == merging_row and later.row == merging_row {
        not is_narrower(later.start - earlier.end, 1, scale)
      }
    }
  }

  steps = traced.build.steps
  can_merge = List.filled_by(steps.size, id => {
    is_tiny = steps[id].end - steps[id].start < scale.ms_to_fill(tiny_pixels)
    (is_tiny or row_of[id] == merging_row) and traced.kind_of[id] == :rest
  })

  var order: List<StepId> = List.filled_by(steps.size, id => id)
  order.sort_by(id => (row_of[id], steps[id].start, steps[id].end))

  bars = merge(traced.build, order, row_of, can_merge, scale.ms_to_fill(1))
  spec keys = sort_keys(build, row_of)
  proof bars_keep_order(bars, keys)
  proof merging_row_is_apart(build, bars, row_of, can_merge, merging_row, scale.ms_to_fill(1))
  bars
}

spec fn are_apart(bars: [Bar], can_merge: [Bool], visible_gap: Int) -> Bool {
  every at in 1..bars.size {
    if bars[at - 1].row == bars[at].row
        and bars[at - 1].steps.first() is some(earlier)
        and can_merge.get(earlier) == true
        and bars[at].steps.first() is some(later)
        and can_merge.get(later) == true {
      bars[at].start - bars[at - 1].end >= visible_gap
    }
  }
}

spec fn is_unbroken(build: Build, bar: Bar, visible_gap: Int) -> Bool {
  every at in 1..bar.steps.size {
    bar.steps[at] < build.steps.size and any earlier in 0..at {
      bar.steps[earlier] < build.steps.size
        and build.steps[bar.steps[at]].start - build.steps[bar.steps[earlier]].end < visible_gap
    }
  }
}

fn merge(
  build: Build,
  order: [StepId],
  row_of: [Size],
  can_merge: [Bool],
  visible_gap: Int,
) -> List<Bar> {
  claim result.flat_map(bar => bar.steps) == order
  claim every bar in result { is_in_place(build, row_of, bar) }
  claim every bar in result { is_unbroken(build, bar, visible_gap) }
  claim are_apart(result, can_merge, visible_gap)
  claim every bar in result {
    bar.steps.size == 1 or every id in bar.steps { can_merge.get(id) == true }
  }

  var bars = List<Bar>()
  for at, id in order {
    invariant bars.flat_map(bar => bar.steps) == order[..at]

    step = build.steps[id]

    // A gap of a pixel or more ends the run, so that a merged bar hides no visible idle time.
    if can_merge[id]
        and edit bars.last() is some(last)
        and can_merge[last.steps[0]]
        and last.row == row_of[id]
        and step.start - last.end < visible_gap {
      last.steps.push(id)
      last.end = max(last.end, step.end)
    } else {
      bars.push(Bar { row: row_of[id], start: step.start, end: step.end, steps: [id] })
    }
  }

  bars
}
