import ./made_up { build_from }
import ./read_back { attribute, elements, labels }

fn canvas_for(length: Int) -> Canvas { Canvas(build_from(["a,w,500,{500 + length},"]), 1400) }

test "the build fills the plot" {
  canvas = canvas_for(9800)
  expect (canvas.x(500), canvas.x(10_300)) == (220.0, 1200.0)
  expect canvas.time_scale() == TimeScale { ms: 9800, pixels: 980 }
}

test "the axis has a few round times, however long the build was" {
  expect canvas_for(2_400_647).ticks() == List.filled_by(9, n => n * 300_000)
  expect canvas_for(0).ticks() == [0, 1]
  for digits in 1..15 {
    expect 4 <= canvas_for(Int(10).pow(digits)).ticks().size <= 11
  }
}

test "the axis names each grid line, by its time from the build's start" {
  var canvas = canvas_for(9800)
  canvas.axis()
  canvas.grid(Strip { top: 0, height: 10 })
  picture = canvas.svg()
  expect labels(picture) == List.filled_by(10, n => "{n}s")
  for (opening, name) in [("<text", "x"), ("<line", "x1"), ("<line", "x2")] {
    expect elements(picture, opening).map(element => attribute(element, name))
      == List.filled_by(10, n => F64(220 + 100 * n))
  }
}

test "a long name loses its middle" {
  expect shortened("compile storage/unit416", 23) == "compile storage/unit416"
  expect shortened("compile storage/unit416", 16) == "compile…/unit416"
  expect shortened("日本語のファイル名", 9) == "日…イル名"
}

test "a name can't break the SVG" {
  var canvas = canvas_for(980)
  canvas.span("step", 500, 510, Strip { top: 1, height: 2 }, ["</title>&", "\u{0}\u{ffff}"])
  expect canvas.svg().contains("<title>&lt;/title&gt;&amp;\n\u{fffd}\u{fffd}</title>")
}
