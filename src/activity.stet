// Counts the busy workers and the waiting steps over time.
import ./build { Build, Time }
import ./chain { Link }

// It includes `start` but not `end`.
data Span { start: Time, end: Time } where start <= end

data Stretch { span: Span, count: Int }

// How many spans cover each moment. The stretches are in order, and leave out times with none.
pub type Level { stretches: List<Stretch> }

fn Level.of(spans: [Span]) -> Level {
  var changes = List<(Time, Int)>()
  for span in spans { changes.extend([(span.start, 1), (span.end, -1)]) }
  changes.sort()

  var stretches = List<Stretch>(), count = 0
  for at in 1..changes.size {
    (start, change) = changes[at - 1]
    end = changes[at].0
    count += change
    if start < end and count > 0 { stretches.push(Stretch { span: Span { start, end }, count }) }
  }

  Level { stretches }
}

pub fn Level.peak(self) -> Int { @stretches.map(stretch => stretch.count).max() else 0 }

// Adds up the counts for each millisecond in `from..to`.
pub fn Level.total(self, from: Int, to: Int) -> i128 {
  require from <= to

  var total: i128 = 0
  for stretch in @stretches[@stretches.partition_point(each => each.span.end <= from)..] {
    if stretch.span.start >= to { break }
    total += i128(stretch.count) * (min(stretch.span.end, to) - max(stretch.span.start, from))
  }

  total
}

pub data Activity {
  busy_workers: Level,
  queued_steps: Level,          // ready, but not started
  blocked_steps: Level,         // waiting for a prerequisite
  by_worker: Map<Text, Level>,  // 1 while that worker is busy
}

pub fn measure(build: Build) -> Activity {
  var running = Map<Text, List<Span>>(), queued = List<Span>(), blocked = List<Span>()
  for id, step in build.steps {
    ready = build.ready(id)
    blocked.push(Span { start: build.start, end: ready })
    queued.push(Span { start: ready, end: step.start })
    running.get_or_insert(step.worker, []).push(Span { start: step.start, end: step.end })
  }

  var busy = List<Span>(), by_worker = Map<Text, Level>()
  for worker, spans in running {
    // These don't overlap, so a worker that runs several steps at once is counted once.
    apart = Level.of(spans).stretches.map(stretch => stretch.span)
    by_worker[worker] = Level.of(apart)
    busy.extend(apart)
  }

  Activity {
    busy_workers: Level.of(busy),
    queued_steps: Level.of(queued),
    blocked_steps: Level.of(blocked),
    by_worker,
  }
}

// Returns how much of a link's time in the queue its worker spent doing nothing. More workers
// wouldn't have saved that part.
pub fn Activity.idle_while_queued(self, build: Build, link: Link) -> Int {
  link.queued() - Int(@by_worker[build.steps[link.step].worker].total(link.ready, link.start))
}
