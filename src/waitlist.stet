// Steps or workers that each become available at a known time, and are then chosen by rank.
import ./build { Time }

data Entry { id: Size, rank: Size, from: Time }

// `now` is the time of the latest choice.
pub type Waitlist {
  pub readonly now: Time = 0,
  available: Heap<Entry> = Heap(),
  later: Heap<Entry> = Heap(),
}

fn by_rank(a: Entry, b: Entry) -> Bool { a.rank < b.rank }
fn by_time(a: Entry, b: Entry) -> Bool { a.from < b.from }

pub fn Waitlist.new() -> Waitlist { Waitlist {} }

pub fn Waitlist.add(edit self, id: Size, rank: Size, from: Time) {
  entry = Entry { id, rank, from }
  if from <= @now { @available.push(entry, by_rank) } else { @later.push(entry, by_time) }
}

// Returns the first time from now on when there's one to choose, or none if the list is empty.
pub fn Waitlist.next_time(self) -> Time? {
  if @available.is_empty() { @later.peek()?.from } else { @now }
}

// Removes the one with the lowest rank of those that are available at `time`, and returns its id.
pub fn Waitlist.choose(edit self, time: Time) -> Size {
  require time >= @now

  while @later.peek() is some(entry) and entry.from <= time {
    @available.push(entry, by_rank)
    @later.pop(by_time)
  }

  @now = time
  chosen = @available.pop(by_rank) else panic("one is available by then")
  chosen.id
}
