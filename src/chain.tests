import ./build { Step, max_time }
import ./build_log
import ./made_up { Brief, Few, Sketches, build_from, build_of, log_of, with_many_ties }
import ./plain_chain { all_ids, those_that_ended_last }
import ./wording

// Describes each link as its step's name, then the time that it queued + the time that it ran.
fn chain_of(rows: [Text]) -> Text {
  build = build_from(rows)
  find(build)
    .map(link => "{build.steps[link.step].name} {link.queued()}+{link.running()}")
    .join(", ")
}

test "the chain follows the prerequisite that ended last, and not the longest" {
  expect chain_of(["long,w1,0,50,", "late,w2,45,55,", "link,w1,60,70,long;late"])
    == "late 45+10, link 5+10"
}

test "the chain starts from the step that ended last, even if nothing needs it" {
  expect chain_of(["a,w1,0,5,", "b,w1,5,9,a", "docs,w2,1,10,"]) == "docs 1+9"
}

test "steps that take no time stay on the chain" {
  expect chain_of(["all,w,9,9,stamp", "stamp,w,9,9,a", "a,w,0,9,"]) == "a 0+9, stamp 0+0, all 0+0"
  expect chain_of(["only,w,7,7,"]) == "only 0+0"
}

test "an overlap in bad data is counted once" {
  expect chain_of(["a,w1,0,50,", "b,w2,47,60,a"]) == "a 0+47, b 0+13"
}

test "a prerequisite that ran later counts only what came before the step" {
  expect chain_of(["a,w1,0,10,", "late,w1,30,40,", "b,w2,20,60,a;late"]) == "late 20+0, b 0+40"
}

test "a prerequisite that ran wholly after the step counts nothing" {
  expect chain_of(["a,w1,30,40,", "b,w2,0,60,a"]) == "a 0+0, b 0+60"
}

test "a stamp that ends with a long compile doesn't turn it into queueing" {
  rows: List<Text> = [
    "compile,w1,0,600000,", "stamp,w1,600000,600000,", "link,w1,600000,660000,compile;stamp",
  ]
  expect chain_of(rows) == "compile 0+600000, link 0+60000"
}

test "a flagged step that's off the chain doesn't change it" {
  rows: List<Text> = [
    "gen,w2,0,10,", "a,w2,10,30,gen", "b,w1,7,30,", "c,w3,30,60,a;b", "x,w4,7,8,a",
  ]
  expect chain_of(rows[..4]) == "gen 0+10, a 0+20, c 0+30"
  expect chain_of(rows) == "gen 0+10, a 0+20, c 0+30"
}

test "if prerequisites tie for ending last, the chain takes the trail that queued least" {
  expect chain_of(["a,w1,0,30,", "b,w2,10,30,", "c,w3,30,60,a;b"]) == "a 0+30, c 0+30"
  expect chain_of(["a,w1,0,30,", "b,w2,10,30,", "c,w3,25,60,a;b"]) == "a 0+25, c 0+35"
}

test "if steps tie for ending last, the chain takes the trail that queued least" {
  expect chain_of(["late,w1,10,30,", "soon,w2,0,30,"]) == "soon 0+30"
}

test "if tied trails queued equally, the chain takes the one with more steps" {
  expect chain_of(["a,w1,0,1,", "b,w1,1,2,a", "c,w1,2,30,b", "y,w2,0,20,", "z,w2,20,30,y"])
    == "a 0+1, b 0+1, c 0+28"
}

test "if tied trails have the same queueing and size, the chain takes the step that started later" {
  expect chain_of(["a,w1,0,20,", "b,w1,20,30,a", "y,w2,0,10,", "z,w2,10,30,y"]) == "a 0+20, b 0+10"
}

test "if steps tie in every other way, the chain takes the one whose name sorts last" {
  expect chain_of(["b,w1,0,30,", "a,w2,0,30,"]) == "b 0+30"
  expect chain_of(["b,w1,0,30,", "a,w2,0,30,", "c,w3,30,60,b;a"]) == "b 0+30, c 0+30"
}

test "names sort by character code" {
  (earlier, later) = each(("Z", "a"), ("s10", "s9"), ("a", "a b"), ("z", "é"), ("～", "😀"))
  expect chain_of(["{earlier},w1,0,30,", "{later},w2,0,30,"]) == "{later} 0+30"
}

test "in bad data, a step still wins a tie with one that it needs" {
  expect chain_of(["a,w1,10,30,", "b,w2,0,30,a"]) == "a 0+0, b 0+30"
}

test "a trail's queueing is exact even if it doesn't fit in 64 bits" {
  // Every other step queues for almost the whole build, and the next is flagged.
  late = max_time - 1
  var rows: List<Text> = ["s0,w,-{max_time},-{max_time},"]
  for n in 1..10_000 {
    time = if n % 2 == 0 { -max_time } else { late }
    rows.push("s{n},w,{time},{time},s{n - 1}")
  }

  rows.push("rival,w,0,{late},")
  rows.push("link,w,{late},{max_time},s9999;rival")
  expect chain_of(rows) == "rival {max_time}+{late}, link 0+1"
}

test "in good data, no way of breaking the ties gives less queueing" (sketches: Sketches) {
  build = build_log.parse(log_of(build_of(with_many_ties(sketches), allow_bad_data: false)))

  // For each step, this has the total queueing of every chain that could lead up to it.
  var totals = List<List<Int>>()
  for step in build.steps {
    ways = those_that_ended_last(build, step.needs).flat_map(need => {
      totals[need].map(total => total + step.start - build.steps[need].end)
    })

    totals.push(
      if step.needs.is_empty() { [step.start - build.start] } else { Set.of(ways).keys() }
    )
  }

  expect those_that_ended_last(build, all_ids(build)).flat_map(id => totals[id]).min()
    == find(build).sum(link => link.queued())
}

fn names_on_chain(log: Str) -> List<Text> {
  build = build_log.parse(log)
  find(build).map(link => build.steps[link.step].name)
}

// The new step may be flagged, and may start before any other.
test "adding a step that nothing needs, and that ends before the finish, changes no chain" (
  sketches: Sketches,
  early_by: Few,
  duration: Brief,
  needs: List<Brief>,
) {
  build = build_of(with_many_ties(sketches), allow_bad_data: true)
  log = log_of(build)
  end = build.finish - 1 - early_by
  names = needs.map(need => build.steps[need % build.steps.size].name).join(";")
  expect names_on_chain(log + "extra,w0,{end - duration},{end},{names}") == names_on_chain(log)
}

test "the chain and the tooltips break ties as a plain model does" (
  sketches: Sketches,
  allow_bad_data: Bool,
) {
  build = build_log.parse(log_of(build_of(with_many_ties(sketches), allow_bad_data)))
  expect find(build).map(link => link.step) == plain_chain.steps(build)
  for id, trail in plain_chain.trails(build) {
    expect wording.step_details(build, id)[1].cut_text(", last for ").1
      == trail.get(trail.size - 2).map(blocker => build.steps[blocker].name[..])
  }
}

test "the longest possible build is exact" {
  expect chain_of(["a,w,-999999999999999,0,", "b,w,1,999999999999999,a"])
    == "a 0+999999999999999, b 1+999999999999998"
}

test "each millisecond of a build is in exactly one link" (sketches: Sketches) {
  build = build_of(sketches, allow_bad_data: true)
  links = find(build)
  for ms in build.start..build.finish {
    expect links.count(link => link.ready <= ms < link.until) == 1
  }
}

// This replays the build with every queue time kept, and knows nothing of how the chain is traced.
test "slowing any step on the chain delays the finish by as much" (sketches: Sketches) {
  build = build_of(sketches, allow_bad_data: false)
  for link in find(build) {
    var slower = copy sketches

    // It's already the longest that a sketch allows.
    if slower[link.step].duration == 12 { continue }
    slower[link.step].duration += 1
    expect build_of(slower, allow_bad_data: false).finish == build.finish + 1
  }
}

// Each worker's clock is ahead by its entry in `skews`.
test "skew adds no more to a step's queueing than the clocks differ by" (
  sketches: Sketches,
  skews: [Few; 4],
) {
  truth = build_of(sketches, allow_bad_data: false)
  var steps = copy truth.steps
  for id, sketch in sketches {
    skew = skews[sketch.worker]
    steps[id] = Step { ..steps[id], start: steps[id].start + skew, end: steps[id].end + skew }
  }

  spread = (skews.max() else 0) - (skews.min() else 0)
  for link in find(Build(steps)) {
    expect link.queued() <= truth.steps[link.step].start - truth.ready(link.step) + spread
  }
}
