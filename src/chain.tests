import ./build { Step }
import ./build_log
import ./made_up { Brief, Few, Sketches, build_from, build_of, log_of, with_many_ties }
import ./wording

// Describes each link as its step's name, then the time that it queued + the time that it ran.
fn chain_of(rows: [Str]) -> Text {
  build = build_from(rows)
  find(build)
    .map(link => "{build.steps[link.step].name} {link.queued()}+{link.running()}")
    .join(", ")
}

test "the chain follows the prerequisite that ended last, and not the longest" {
  expect chain_of(["long,w1,0,50,", "late,w2,45,55,", "link,w1,60,70,long;late"])
    == "late 45+10, link 5+10"
}

test "the chain starts from the step that ended last, even if nothing needs it" {
  expect chain_of(["a,w1,0,5,", "b,w1,5,9,a", "docs,w2,1,10,"]) == "docs 1+9"
}

test "steps that take no time stay on the chain" {
  expect chain_of(["all,w,9,9,stamp", "stamp,w,9,9,a", "a,w,0,9,"]) == "a 0+9, stamp 0+0, all 0+0"
  expect chain_of(["only,w,7,7,"]) == "only 0+0"
}

test "an overlap in bad data is counted once" {
  expect chain_of(["a,w1,0,50,", "b,w2,47,60,a"]) == "a 0+47, b 0+13"
}

test "a prerequisite that ran later counts only what came before the step" {
  expect chain_of(["a,w1,0,10,", "late,w1,30,40,", "b,w2,20,60,a;late"]) == "late 20+0, b 0+40"
}

test "a prerequisite that ran wholly after the step counts nothing" {
  expect chain_of(["a,w1,30,40,", "b,w2,0,60,a"]) == "a 0+0, b 0+60"
}

test "a stamp that ends with a long compile doesn't turn it into queueing" {
  rows = ["compile,w1,0,600000,", "stamp,w1,600000,600000,", "link,w1,600000,660000,compile;stamp"]
  expect chain_of(rows) == "compile 0+600000, link 0+60000"
}

test "a flagged step that's off the chain doesn't change it" {
  rows = ["gen,w2,0,10,", "a,w2,10,30,gen", "b,w1,7,30,", "c,w3,30,60,a;b", "x,w4,7,8,a"]
  expect chain_of(rows[..4]) == "gen 0+10, a 0+20, c 0+30"
  expect chain_of(rows) == "gen 0+10, a 0+20, c 0+30"
}

test "if prerequisites tie for ending last, the chain takes the one that started later" {
  expect chain_of(["a,w1,0,30,", "b,w2,10,30,", "c,w3,30,60,a;b"]) == "b 10+20, c 0+30"
  expect chain_of(["a,w1,0,30,", "b,w2,10,30,", "c,w3,25,60,a;b"]) == "b 10+15, c 0+35"
}

test "if steps tie for ending last, the chain takes the one that started later" {
  expect chain_of(["late,w1,10,30,", "soon,w2,0,30,"]) == "late 10+20"
}

test "if they started together too, it takes the one whose name sorts last" {
  expect chain_of(["b,w1,0,30,", "a,w2,0,30,"]) == "b 0+30"
  expect chain_of(["b,w1,0,30,", "a,w2,0,30,", "c,w3,30,60,b;a"]) == "b 0+30, c 0+30"
}

test "in bad data, a step still wins a tie with one that it needs" {
  expect chain_of(["a,w1,10,30,", "b,w2,0,30,a"]) == "a 0+0, b 0+30"
}

// The claims on ties suppose that the steps are in order of start, and this is what checks it.
test "in a log of good data, every tie goes to a step that started last" (sketches: Sketches) {
  build = build_log.parse(log_of(build_of(sketches, allow_bad_data: false)))
  expect build.steps.map(step => step.start).is_sorted()

  var rivals = copy build.steps
  for link in reverse find(build) {
    chosen = build.steps[link.step]
    expect rivals.all(rival => (rival.end, rival.start) <= (chosen.end, chosen.start))
    rivals = chosen.needs.map(need => build.steps[need])
  }
}

fn those_that_ended_last(build: Build, ids: [StepId]) -> List<StepId> {
  ids.filter(id => ids.all(other => build.steps[other].end <= build.steps[id].end))
}

fn all_ids(build: Build) -> List<StepId> { List.filled_by(build.steps.size, id => id) }

test "in good data, no way of breaking the ties gives less queueing" (sketches: Sketches) {
  build = build_log.parse(log_of(build_of(with_many_ties(sketches), allow_bad_data: false)))

  // For each step, this has the total queueing of every chain that could lead up to it.
  var totals = List<List<Int>>()
  for step in build.steps {
    ways = those_that_ended_last(build, step.needs).flat_map(need => {
      totals[need].map(total => total + step.start - build.steps[need].end)
    })

    totals.push(
      if step.needs.is_empty() { [step.start - build.start] } else { Set.of(ways).keys() }
    )
  }

  expect those_that_ended_last(build, all_ids(build)).flat_map(id => totals[id]).min()
    == find(build).sum(link => link.queued())
}

fn names_on_chain(log: Str) -> List<Text> {
  build = build_log.parse(log)
  find(build).map(link => build.steps[link.step].name)
}

// The new step may be flagged, and may start before any other.
test "adding a step that nothing needs, and that ends before the finish, changes no chain" (
  sketches: Sketches,
  early_by: Few,
  duration: Brief,
  needs: List<Brief>,
) {
  build = build_of(with_many_ties(sketches), allow_bad_data: true)
  log = log_of(build)
  end = build.finish - 1 - early_by
  names = needs.map(need => build.steps[need % build.steps.size].name).join(";")
  expect names_on_chain(log + "extra,w0,{end - duration},{end},{names}") == names_on_chain(log)
}

// A plain model of the rule on ties, which keeps each step's whole trail.
fn plain_trails(build: Build) -> List<List<StepId>> {
  var trails = List<List<StepId>>()
  for id, step in build.steps { trails.push(winning_trail(build, trails, step.needs) + [id]) }
  trails
}

// Returns an empty trail if there are no rivals.
fn winning_trail(build: Build, trails: [List<StepId>], rivals: [StepId]) -> List<StepId> {
  var tied = those_that_ended_last(build, rivals)
  least_queueing = tied.map(id => plain_queueing(build, trails[id])).min()
  tied.retain(id => plain_queueing(build, trails[id]) == least_queueing)
  most_steps = tied.map(id => trails[id].size).max()
  tied.retain(id => trails[id].size == most_steps)
  latest_start = tied.map(id => build.steps[id].start).max()
  tied.retain(id => build.steps[id].start == latest_start)
  winner = tied.max_by(id => build.steps[id].name.char_list()) else return []
  trails[winner]
}

fn plain_queueing(build: Build, trail: [StepId]) -> Int {
  trail.sum(id => {
    ready = build.steps[id].needs.map(need => build.steps[need].end).max() else build.start
    max(build.steps[id].start - ready, 0)
  })
}

test "the chain and the tooltips break ties as a plain model does" (
  sketches: Sketches,
  allow_bad_data: Bool,
) {
  build = build_log.parse(log_of(build_of(with_many_ties(sketches), allow_bad_data)))
  trails = plain_trails(build)
  expect find(build).map(link => link.step) == winning_trail(build, trails, all_ids(build))
  for id, trail in trails {
    expect wording.step_details(build, id)[1].cut_text(", last for ").1
      == trail.get(trail.size - 2).map(blocker => build.steps[blocker].name[..])
  }
}

test "the longest possible build is exact" {
  expect chain_of(["a,w,-999999999999999,0,", "b,w,1,999999999999999,a"])
    == "a 0+999999999999999, b 1+999999999999998"
}

test "each millisecond of a build is in exactly one link" (sketches: Sketches) {
  build = build_of(sketches, allow_bad_data: true)
  links = find(build)
  for ms in build.start..build.finish {
    expect links.count(link => link.ready <= ms < link.until) == 1
  }
}

// This replays the build with every queue time kept, and knows nothing of how the chain is traced.
test "slowing any step on the chain delays the finish by as much" (sketches: Sketches) {
  build = build_of(sketches, allow_bad_data: false)
  for link in find(build) {
    var slower = copy sketches

    // It's already the longest that a sketch allows.
    if slower[link.step].duration == 12 { continue }
    slower[link.step].duration += 1
    expect build_of(slower, allow_bad_data: false).finish == build.finish + 1
  }
}

// Each worker's clock is ahead by its entry in `skews`.
test "skew adds no more to a step's queueing than the clocks differ by" (
  sketches: Sketches,
  skews: [Few; 4],
) {
  truth = build_of(sketches, allow_bad_data: false)
  var steps = copy truth.steps
  for id, sketch in sketches {
    skew = skews[sketch.worker]
    steps[id] = Step { ..steps[id], start: steps[id].start + skew, end: steps[id].end + skew }
  }

  spread = (skews.max() else 0) - (skews.min() else 0)
  for link in find(Build(steps)) {
    expect link.queued() <= truth.steps[link.step].start - truth.ready(link.step) + spread
  }
}
