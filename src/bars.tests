import ./chain
import ./lanes
import ./made_up { Brief, Few, Sketches, build_from, build_of }

// At 10 ms a pixel, lists the bars, with + between merged steps.
fn bars_of(rows: [Text]) -> Text {
  build = build_from(rows)
  bars = arrange(Traced(build), lanes.lay_out(build).row_of, TimeScale { ms: 10, pixels: 1 })
  bars.map(bar => bar.steps.map(id => build.steps[id].name).join("+")).join(" ")
}

test "steps under four pixels merge, across gaps of under a pixel" {
  expect bars_of([
    "a,w,0,39,", "b,w,48,50,", "c,w,60,61,", "d,w,61,62,", "wide,w,62,102,", "e,w,102,103,",
    "last,x,0,999,",
  ]) == "a+b c+d wide e last"
}

test "steps on different workers don't merge" {
  expect bars_of(["a,w1,0,1,", "b,w2,1,2,", "last,x,0,999,"]) == "a b last"
}

test "a tiny step on the chain splits the run around it" {
  expect bars_of([
    "a,w,0,1,", "b,w,1,2,", "stamp,w,2,2,", "c,w,2,3,", "d,w,3,4,", "last,x,2,999,stamp",
  ]) == "a+b stamp c+d last"
}

test "a tiny step with bad data isn't merged" {
  expect bars_of(["a,w,0,1,", "early,w,1,2,last", "b,w,2,3,", "last,x,0,999,"]) == "a early b last"
}

test "a bar is in its steps' row, and spans just them" (sketches: Sketches, scale: Brief) {
  build = build_of(sketches, allow_bad_data: true)
  row_of = lanes.lay_out(build).row_of
  for bar in arrange(Traced(build), row_of, TimeScale { ms: scale + 1, pixels: 1 }) {
    expect bar.steps.all(id => row_of[id] == bar.row)
    expect bar.steps.map(id => build.steps[id].start).min() == bar.start
    expect bar.steps.map(id => build.steps[id].end).max() == bar.end
  }
}

// Every worker but main is in the shared lane, where row 2 has the steps that can merge, and row 1
// has the others.
fn shared_bars(build: Build, ms_per_pixel: Int) -> List<Bar> {
  links = chain.find(build)
  row_of: List<Size> = List.filled_by(build.steps.size, id => {
    is_alone = links.any(link => link.step == id) or build.is_flagged(id)
    if build.steps[id].worker == "main" { 0 } else if is_alone { 1 } else { 2 }
  })

  scale = TimeScale { ms: ms_per_pixel, pixels: 1 }
  arrange(Traced(build), row_of, scale, merging_row: 2).filter(bar => bar.row > 0)
}

// At 10 ms a pixel, lists the shared lane's bars, each with its times.
fn shared_bars_of(rows: [Text]) -> List<Text> {
  build = build_from(rows)
  shared_bars(build, 10).map(bar => {
    "{bar.steps.map(id => build.steps[id].name).join("+")} {bar.start}..{bar.end}"
  })
}

test "in the shared lane, steps of any length merge, as far as their latest end" {
  expect shared_bars_of([
    "a,w1,0,300,", "b,w2,50,100,", "c,w3,309,400,", "d,w4,310,320,", "e,w5,410,500,",
    "last,main,0,999,",
  ]) == ["a+b+c+d 0..400", "e 410..500"]
}

test "in the shared lane, a step on the chain or a flagged one is alone, and splits nothing" {
  needs = each("", "last")
  last = if needs == "" { "last,main,200,999,odd" } else { "last,main,0,999," }
  expect shared_bars_of(["a,w1,0,300,", "odd,w2,100,200,{needs}", "b,w3,250,400,", last])
    == ["odd 100..200", "a+b 0..400"]
}

test "in the shared lane, a step on the chain doesn't join the steps on either side of it" {
  expect shared_bars_of(["a,w1,0,100,", "gen,w2,50,200,", "b,w3,150,300,", "last,main,200,999,gen"])
    == ["gen 50..200", "a 0..100", "b 150..300"]
}

test "the shared lane's bars are the groups that near steps make, pair by pair" (
  sketches: Sketches,
  scale: Few,
) {
  build = build_of(sketches, allow_bad_data: true)
  (links, ms_per_pixel) = (chain.find(build), scale + 1)
  ids = List.filled_by(build.steps.size, id => id)
  mergeable = ids.filter(id => not links.any(link => link.step == id) and not build.is_flagged(id))
  var group_of = copy ids
  for a in mergeable {
    for b in mergeable {
      (one, other) = (build.steps[a], build.steps[b])
      if max(one.start, other.start) - min(one.end, other.end) < ms_per_pixel {
        group_of = group_of.map(group => if group == group_of[b] { group_of[a] } else { group })
      }
    }
  }

  bars = shared_bars(build, ms_per_pixel)
  expect bars.size == Set.of(group_of).size
  for id in ids {
    [bar] = bars.filter(each => each.steps.has(id)) else panic("s{id} isn't in just one bar")
    group = ids.filter(other => group_of[other] == group_of[id])
    expect bar.steps.map(step => Int(step)).sorted() == group
    expect group.map(step => build.steps[step].start).min() == bar.start
    expect group.map(step => build.steps[step].end).max() == bar.end
  }
}
