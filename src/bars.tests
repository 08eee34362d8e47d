import ./chain
import ./lanes
import ./made_up { Brief, Sketches, build_from, build_of }

// At 10 ms a pixel, lists the bars, with + between merged steps.
fn bars_of(rows: [Str]) -> Text {
  build = build_from(rows)
  bars = arrange(build, chain.find(build), lanes.lay_out(build).row_of, Scale { ms: 10, pixels: 1 })
  bars.map(bar => bar.steps.map(id => build.steps[id].name).join("+")).join(" ")
}

test "steps under four pixels merge, across gaps of under a pixel" {
  expect bars_of([
    "a,w,0,39,", "b,w,48,50,", "c,w,60,61,", "d,w,61,62,", "wide,w,62,102,", "e,w,102,103,",
    "last,x,0,999,",
  ]) == "a+b c+d wide e last"
}

test "steps on different workers don't merge" {
  expect bars_of(["a,w1,0,1,", "b,w2,1,2,", "last,x,0,999,"]) == "a b last"
}

test "a tiny step on the chain splits the run around it" {
  expect bars_of([
    "a,w,0,1,", "b,w,1,2,", "stamp,w,2,2,", "c,w,2,3,", "d,w,3,4,", "last,x,2,999,stamp",
  ]) == "a+b stamp c+d last"
}

test "a tiny step with bad data isn't merged" {
  expect bars_of(["a,w,0,1,", "early,w,1,2,last", "b,w,2,3,", "last,x,0,999,"]) == "a early b last"
}

test "a bar is in its steps' row, and spans just them" (sketches: Sketches, scale: Brief) {
  build = build_of(sketches, allow_bad_data: true)
  row_of = lanes.lay_out(build).row_of
  for bar in arrange(build, chain.find(build), row_of, Scale { ms: scale + 1, pixels: 1 }) {
    expect bar.steps.all(id => row_of[id] == bar.row)
    expect bar.steps.map(id => build.steps[id].start).min() == bar.start
    expect bar.steps.map(id => build.steps[id].end).max() == bar.end
  }
}
