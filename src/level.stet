// A count that changes over time.
part proofs/level

import ./build { Time }

// It includes `start` but not `end`.
pub data Span { start: Time, end: Time } where start <= end

pub spec fn Span.covers(self, now: Int) -> Bool { @start <= now < @end }

data Stretch { span: Span, count: Int }

spec fn count_at(stretches: [Stretch], now: Int) -> Int {
  stretches.sum(stretch => if stretch.span.covers(now) { stretch.count } else { 0 })
}

spec fn are_in_order(stretches: [Stretch]) -> Bool {
  every at, stretch in stretches {
    stretch.count > 0
      and stretch.span.start < stretch.span.end
      and every earlier in 0..at { stretches[earlier].span.end <= stretch.span.start }
  }
}

// How many spans cover each moment. The stretches are in order, and leave out times with none.
pub type Level { stretches: List<Stretch> }
  claim are_in_order(@stretches)

pub spec fn Level.at(self, now: Int) -> Int { count_at(@stretches, now) }

pub fn Level.of(spans: [Span]) -> Level {
  claim every now: Time { result.at(now) == spans.count(span => span.covers(now)) }

  var changes = List<(Time, Int)>()
  for span in spans {
    invariant changes.sum(change => change.1) == 0

    changes.extend([(span.start, 1), (span.end, -1)])
  }

  changes.sort()

  // The spans that cover a moment are those that have started by then, less those that have ended.
  prove every now: Time { net(changes, now) == spans.count(span => span.covers(now)) }

  prove every later in 0..changes.size {
    every earlier in 0..later { changes[earlier].0 <= changes[later].0 }
  }

  prove every now: Time {
    if changes.size > 0 and changes[changes.size - 1].0 <= now { net(changes, now) == 0 }
  }

  var stretches = List<Stretch>(), count = 0
  for at in 1..changes.size {
    // The stretches are complete as far as change `at - 1`, and `count` has the changes before it.
    invariant count == changes[..at - 1].sum(change => change.1)
    invariant every stretch in stretches { stretch.span.end <= changes[at - 1].0 }
    invariant every now: Time {
      count_at(stretches, now)
        == if changes.size > 0 and now < changes[at - 1].0 { net(changes, now) } else { 0 }
    }

    (start, change) = changes[at - 1]
    end = changes[at].0
    count += change
    prove every now: Time {
      if start <= now < end { net(changes, now) == count }
    } by {
      net_of_first(changes, at, now)
    }

    if start < end and count > 0 { stretches.push(Stretch { span: Span { start, end }, count }) }
  }

  Level { stretches }
}

pub fn Level.peak(self) -> Int {
  claim every now: Time { @at(now) <= result }
  claim any now: Time { @at(now) == result }

  @stretches.map(stretch => stretch.count).max() else 0
}

// Adds up the counts for each millisecond in `from..to`.
pub fn Level.total(self, from: Int, to: Int) -> i128 {
  require from <= to
  claim result == range_list(from, to).sum(now => @at(now))

  proof area_is_total(@stretches, from, to)
  first = @stretches.partition_point(each => each.span.end <= from)
  prove area(@stretches[..first], from, to) == 0
  prove area(@stretches, from, to) == area(@stretches[first..], from, to)

  later = @stretches[first..]
  var total: i128 = 0
  for at, stretch in later {
    invariant total == area(later[..at], from, to)

    if stretch.span.start >= to {
      prove every rest in later[at..] { rest.span.start >= to }
      prove area(later[at..], from, to) == 0
      break
    }

    total += i128(stretch.count) * (min(stretch.span.end, to) - max(stretch.span.start, from))
  }

  total
}

// Covers each moment that has a count, just once.
pub fn Level.spans(self) -> List<Span> {
  claim every now: Time { result.count(span => span.covers(now)) == Int(@at(now) > 0) }

  @stretches.map(stretch => stretch.span)
}

pub fn Level.capped_at_one(self) -> Level {
  claim every now: Time { result.at(now) == Int(@at(now) > 0) }

  Level { stretches: @stretches.map(stretch => Stretch { ..stretch, count: 1 }) }
}
