import ./activity
import ./made_up { build_from }

// Draws just this panel. Its first two plots meet at y = 104, and the third stands on y = 246.
fn plots_of(rows: [Str]) -> Text {
  build = build_from(rows)
  var picture = Canvas(build, 1400)
  draw(edit picture, build, activity.measure(build))
  picture.svg()
}

test "workers rise from the line that the queue hangs from" {
  plots = plots_of(["a,w1,0,1000,", "b,w2,0,500,", "c,w1,3000,9800,a"])
  expect plots.contains("<path class='busy' d='M220 104H220V40H270V72H320V104H520V72H1200V104Z'/>")
  expect plots.contains("<path class='queued' d='M220 104H320V168H520V104H1200V104Z'/>")
  expect plots.contains("<path class='blocked' d='M220 246H220V182H320V246H1200V246Z'/>")
  expect plots.contains(">peak 2<") and plots.contains(">average 0.8<")
}

test "a pixel shows the average of its milliseconds" {
  expect plots_of(["a,w,0,15,", "b,w,9800,9800,"])
    .contains("d='M220 104H220V40H221V72H222V104H1200V104Z'")
}

test "a step that queues alone can be seen beside a long queue" {
  rows = List.filled_by(639, n => "s{n},w,1000,1000,") + ["first,w,0,0,", "last,w,5000,9800,"]
  expect plots_of(rows.map(row => row[..]))
    .contains("d='M220 104H220V168H320V106H720V104H1200V104Z'")
}

test "a build that took no time has empty plots" {
  plots = plots_of(["a,w,5,5,"])
  expect plots.count(">none<") == 3 and not plots.contains("<path")
}
