// Decides which steps are drawn as one bar.
import ./build { Build, StepId, Time }
import ./chain { Link }

// A step is tiny if it's narrower than this.
pub const tiny_pixels = 4

pub data Bar { row: Size, start: Time, end: Time, steps: List<StepId> }

// Merges each run of tiny steps in a row, and gives every other step a bar of its own.
pub fn arrange(build: Build, links: [Link], row_of: [Size], ms_per_pixel: Size) -> List<Bar> {
  // Every step is in exactly one bar.
  claim is_permutation(result.flat_map(bar => bar.steps), range_list(0, build.steps.size))

  // A step on the chain, or one with bad data, is alone in its bar.
  claim every bar in result {
    every link in links {
      if bar.steps.has(link.step) { bar.steps.size == 1 }
    }
  }

  claim every bar in result {
    every id in bar.steps {
      if build.is_flagged(id) { bar.steps.size == 1 }
    }
  }

  on_chain = Set.of(links.map(link => link.step))
  can_merge = List.filled_by(build.steps.size, id => {
    is_tiny = build.steps[id].end - build.steps[id].start < tiny_pixels * ms_per_pixel
    is_tiny and not on_chain.has(id) and not build.is_flagged(id)
  })

  var order: List<StepId> = List.filled_by(build.steps.size, id => id)
  order.sort_by(id => (row_of[id], build.steps[id].start, build.steps[id].end))
  merge(build, order, row_of, can_merge, ms_per_pixel)
}

fn merge(
  build: Build,
  order: [StepId],
  row_of: [Size],
  can_merge: [Bool],
  ms_per_pixel: Size,
) -> List<Bar> {
  claim result.flat_map(bar => bar.steps) == order
  claim every bar in result {
    bar.steps.size == 1 or every id in bar.steps { can_merge[id] }
  }

  var bars = List<Bar>()
  for at, id in order {
    invariant bars.flat_map(bar => bar.steps) == order[..at]
    invariant every bar in bars {
      bar.steps.size == 1 or every each in bar.steps { can_merge[each] }
    }

    step = build.steps[id]

    // A gap of a pixel or more ends the run, so that a merged bar hides no visible idle time.
    if can_merge[id]
        and edit bars.last() is some(last)
        and can_merge[last.steps[0]]
        and last.row == row_of[id]
        and step.start - last.end < ms_per_pixel {
      last.steps.push(id)
      last.end = step.end
    } else {
      bars.push(Bar { row: row_of[id], start: step.start, end: step.end, steps: [id] })
    }
  }

  bars
}
