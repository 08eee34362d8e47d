import random
import ./chain
import ./made_up { Brief, Few, Sketches, build_from, build_of, header, log_of, with_many_ties }
import ./replay { Changes, Order, WorkerCount }
import ./sample
import ./scaling { ScaleOption }

data Options { workers: Few, share: Brief, order: Order }

fn Options.changes(self) -> Changes {
  scale = ScaleOption { pattern: "s*", percent: @share * 15 }
  Changes { workers: WorkerCount.of(@workers), scales: [scale], order: @order }
}

fn saved_log(build: Build, changes: Changes) -> Text {
  log(build, replay.run(build, changes).schedule)
}

fn figures_for(build: Build, changes: Changes) -> Text {
  figures(build, replay.run(build, Changes {}), replay.run(build, changes))
}

fn needs_by_name(build: Build) -> Map<Text, List<Text>> {
  Map.of(build.steps, step => (step.name, step.needs.map(need => build.steps[need].name).sorted()))
}

fn halving(pattern: Str) -> Changes { Changes { scales: [ScaleOption { pattern, percent: 50 }] } }

test "in the sample, halving the link saves far more than halving the longest step" {
  build = build_log.parse(sample.log())
  expect figures_for(build, halving("generate schema")).contains("Saving: 15,921 ms")
  expect figures_for(build, halving("link app")) == """
    Recorded: 2,400,647 ms
    Replayed unchanged on 12 workers: 2,289,863 ms
    Replayed as asked on 12 workers: 2,136,454 ms
    Saving: 153,409 ms
    As asked, with no queueing: 1,023,898 ms

    """
}

test "the saved log has no bad data, and its chain adds up to the replay" (
  sketches: Sketches,
  options: Options,
) {
  build = build_of(sketches, allow_bad_data: true)
  asked = replay.run(build, options.changes())
  saved = build_log.parse(log(build, asked.schedule))
  expect needs_by_name(saved) == needs_by_name(build)
  for id in 0..saved.steps.size { expect not saved.is_flagged(id) }
  total = chain.find(saved).sum(link => link.queued() + link.running())
  expect total == asked.schedule.length() and total >= asked.without_queueing
}

test "the order of the rows changes neither the figures nor the saved log" (
  sketches: Sketches,
  options: Options,
  seed: u64,
) {
  recorded = log_of(build_of(with_many_ties(sketches), allow_bad_data: true))
  var rows = recorded.lines()[1..].map(row => copy row), rng = random.new(seed)
  rng.shuffle(edit rows)
  (in_order, shuffled) = (build_log.parse(recorded), build_from(rows))
  expect figures_for(shuffled, options.changes()) == figures_for(in_order, options.changes())
  expect saved_log(shuffled, options.changes()) == saved_log(in_order, options.changes())
}

test "rows are in the order that the steps were chosen, even within one millisecond" {
  build = build_from(["a,w,5,6,", "b,w,3,3,c", "c,w,4,4,", "d,w,0,2,"])
  expect saved_log(build, Changes { workers: 2 })
    == header + "d,w1,0,2,\nc,w2,0,0,\nb,w2,0,0,c\na,w2,0,1,\n"
}

test "awkward names are saved as they are" {
  name = each(
    "a,b",
    "say \"b\"",
    "two\nlines",
    "a\r\nb",
    "a\rb",
    "=1+1",
    "#1",
    "\u{feff}a",
    "\u{a0}é",
    "\u{0}a",
  )
  quoted = "\"{name.replace("\"", "\"\"")}\""
  build = build_from(["{quoted},w,0,1,", "z,w,1,2,{quoted}"])
  saved = build_log.parse(saved_log(build, Changes {}))
  expect saved.steps[0].name == name and needs_by_name(saved) == needs_by_name(build)
}
