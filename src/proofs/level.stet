// Lemmas for the claims on the counts.
part of level

// Adds up the changes that have happened by `now`.
spec fn net(changes: [(Time, Int)], now: Int) -> Int {
  changes.sum(change => if change.0 <= now { change.1 } else { 0 })
}

// The changes that have happened by some moment are the first `done` of them.
proof fn net_of_first(changes: [(Time, Int)], done: Int, now: Int) {
  require 0 <= done <= changes.size
  require every at, change in changes { (change.0 <= now) == (at < done) }
  claim net(changes, now) == changes[..done].sum(change => change.1)
}

// A stretch's count, times how many of its milliseconds are in `from..to`.
spec fn Stretch.area(self, from: Int, to: Int) -> Int {
  overlap = min(@span.end, to) - max(@span.start, from)
  if overlap > 0 { @count * overlap } else { 0 }
}

spec fn area(stretches: [Stretch], from: Int, to: Int) -> Int {
  stretches.sum(stretch => stretch.area(from, to))
}

proof fn area_grows(stretches: [Stretch], from: Int, to: Int) {
  require from < to
  claim area(stretches, from, to) == area(stretches, from, to - 1) + count_at(stretches, to - 1)

  if stretches.size > 0 { area_grows(stretches[..stretches.size - 1], from, to) }
}

// Adding up a stretch at a time gives the same as adding up a millisecond at a time.
proof fn area_is_total(stretches: [Stretch], from: Int, to: Int) {
  require from <= to
  decreases to - from
  claim area(stretches, from, to) == range_list(from, to).sum(now => count_at(stretches, now))

  if from < to {
    area_is_total(stretches, from, to - 1)
    area_grows(stretches, from, to)
  }
}
