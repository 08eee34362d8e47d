// Lemmas for the claims that rest on the order in which steps are merged.
part of bars

// Each step's row and start.
spec fn sort_keys(build: Build, row_of: [Size]) -> [(Int, Int)] {
  range_list(0, build.steps.size)
    .map(id => (Int(row_of.get(id) else 0), Int(build.steps[id].start)))
}

spec fn is_no_later(keys: [(Int, Int)], a: Int, b: Int) -> Bool {
  0 <= a < keys.size and 0 <= b < keys.size and keys[a] <= keys[b]
}

spec fn are_sorted(ids: [StepId], keys: [(Int, Int)]) -> Bool {
  every later in 0..ids.size {
    every earlier in 0..=later { is_no_later(keys, ids[earlier], ids[later]) }
  }
}

// If the bars' steps are in order, then so is each bar, and so are their first steps.
proof fn bars_keep_order(bars: [Bar], keys: [(Int, Int)]) {
  require every bar in bars { bar.steps.size > 0 }
  require are_sorted(bars.flat_map(bar => bar.steps), keys)
  claim every bar in bars {
    every id in bar.steps { is_no_later(keys, bar.steps[0], id) }
  }

  claim every later in 0..bars.size {
    every earlier in 0..later {
      is_no_later(keys, bars[earlier].steps[0], bars[later].steps[0])
    }
  }

  if bars.size > 0 { bars_keep_order(bars[..bars.size - 1], keys) }
}

// The merging row's bars are side by side in the list, and each is apart from the next.
proof fn merging_row_is_apart(
  build: Build,
  bars: [Bar],
  row_of: [Size],
  can_merge: [Bool],
  merging_row: Size?,
  visible_gap: Int,
) {
  require every bar in bars { is_in_place(build, row_of, bar) }
  require are_apart(bars, can_merge, visible_gap)
  require every bar in bars {
    if bar.row == merging_row { can_merge.get(bar.steps[0]) == true }
  }

  spec keys = sort_keys(build, row_of)

  require every later in 0..bars.size {
    every earlier in 0..later {
      is_no_later(keys, bars[earlier].steps[0], bars[later].steps[0])
    }
  }

  claim every later in 0..bars.size {
    every earlier in 0..later {
      if bars[earlier].row == merging_row and bars[later].row == merging_row {
        bars[later].start - bars[earlier].end >= visible_gap
      }
    }
  }

  prove every later in 0..bars.size {
    every earlier in 0..later {
      is_no_later(keys, bars[earlier].steps[0], bars[earlier + 1].steps[0])
        and is_no_later(keys, bars[earlier + 1].steps[0], bars[later].steps[0])
    }
  }
}
