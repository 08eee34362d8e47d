// Steps or workers that each become available at a known time, and are then chosen by rank.
import ./build { Time }

data Entry { id: Size, rank: Size, from: Time }

// `now` is the time of the latest choice. `times` has when each id on the list becomes available.
pub type Waitlist {
  pub readonly now: Time = 0,
  available: Heap<Entry> = Heap(),
  later: Heap<Entry> = Heap(),
  pub readonly times: ProofOnly<SpecMap<Size, Time>> = proof_only(SpecMap<Size, Time>()),
}
  claim holds_each_once(@available.items(), @later.items(), @times)
  claim every entry in @available.items() { entry.from <= @now }
  claim every entry in @later.items() { entry.from > @now }
  claim is_heap(@later.items(), by_time)

spec fn holds_each_once(available: [Entry], later: [Entry], times: SpecMap<Size, Time>) -> Bool {
  (every entry in available { times.get(entry.id) == entry.from })
    and (every entry in later { times.get(entry.id) == entry.from })
    and every id: Size {
      count_id(available, id) + count_id(later, id) == Int(times.has(id))
    }
}

spec fn count_id(entries: [Entry], id: Size) -> Int { entries.count(entry => entry.id == id) }

fn by_rank(a: Entry, b: Entry) -> Bool { a.rank < b.rank }
fn by_time(a: Entry, b: Entry) -> Bool { a.from < b.from }

pub fn Waitlist.new() -> Waitlist {
  claim result.now == 0 and every id: Size { not result.times.has(id) }

  Waitlist {}
}

pub fn Waitlist.add(edit self, id: Size, rank: Size, from: Time) {
  proved require not @times.has(id)
  claim @now == old @now
  claim every other: Size {
    @times.get(other) == if other == id { from } else { (old @times).get(other) }
  }

  @times = proof_only(@times.with_entry(id, from))
  entry = Entry { id, rank, from }
  if from <= @now { @available.push(entry, by_rank) } else { @later.push(entry, by_time) }
}

// Returns the first time from now on when there's one to choose, or none if the list is empty.
pub fn Waitlist.next_time(self) -> Time? {
  claim if result is some(time) { time >= @now }
  claim every id: Size {
    if @times.get(id) is some(from) { result is some(time) and time <= max(from, @now) }
  }

  if @available.is_empty() { @later.peek()?.from } else { @now }
}

// Removes the one with the lowest rank of those that are available at `time`, and returns its id.
pub fn Waitlist.choose(edit self, time: Time) -> Size {
  require time >= @now
  claim @now == time
  claim (old @times).get(result) is some(from) and from <= time
  claim every other: Size {
    @times.get(other) == if other == result { none } else { (old @times).get(other) }
  }

  while @later.peek() is some(entry) and entry.from <= time {
    invariant holds_each_once(@available.items(), @later.items(), @times)
    invariant every each in @available.items() { each.from <= time }
    invariant is_heap(@later.items(), by_time)

    @available.push(entry, by_rank)
    @later.pop(by_time)
  }

  proof heap_root_is_minimum(@later.items(), by_time)
  @now = time
  chosen = @available.pop(by_rank) else panic("one is available by then")
  @times = proof_only(@times.without(chosen.id))
  chosen.id
}
