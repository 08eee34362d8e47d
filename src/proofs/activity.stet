// Lemmas for the claims on the counts.
part of activity

// Adds up the changes that have happened by `now`.
spec fn net(changes: [(Time, Int)], now: Int) -> Int {
  changes.sum(change => if change.0 <= now { change.1 } else { 0 })
}

// The changes that have happened by some moment are the first `done` of them.
proof fn net_of_first(changes: [(Time, Int)], done: Int, now: Int) {
  require 0 <= done <= changes.size
  require every at, change in changes { (change.0 <= now) == (at < done) }
  claim net(changes, now) == changes[..done].sum(change => change.1)
}
