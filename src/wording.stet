// The words that the chain's report and the chart share.
import ./build { Build, StepId }
import ./chain { Link }

type Seconds = Decimal(3)

// Writes a duration exactly, as in "40m 3.12s".
pub fn duration(ms: Size) -> Text {
  if 0 < ms < 1000 { return "{ms}ms" }

  hours = ms / 3_600_000
  minutes = ms / 60_000 % 60
  seconds = Seconds.units(ms % 60_000).text().without_trailing_zeros()
  var parts = List<Text>()
  if hours > 0 { parts.push("{hours.with_commas()}h") }
  if minutes > 0 { parts.push("{minutes}m") }
  if ms % 60_000 > 0 or ms == 0 { parts.push("{seconds}s") }
  parts.join(" ")
}

expect [0, 7, 1000, 1050, 60_000, 60_001, 2_403_120, 3_600_000, 3_659_999].map(ms => duration(ms))
  == ["0s", "7ms", "1s", "1.05s", "1m", "1m 0.001s", "40m 3.12s", "1h", "1h 59.999s"]

// Returns a sentence for each prerequisite that the step didn't wait for.
pub fn early_starts(build: Build, id: StepId) -> List<Text> {
  require id < build.steps.size
  claim result.size
    == build.steps[id].needs.count(need => build.steps[id].start < build.steps[need].end)

  step = build.steps[id]
  build.unfinished_needs(id).map(need => {
    early = duration(build.steps[need].end - step.start)
    "\"{step.name}\" started {early} before its prerequisite \"{build.steps[need].name}\" ended"
  })
}

// Rounds to the nearest whole percent. A build that took no time has no percentages.
pub fn percentage(part: i128, whole: Int) -> Text {
  if whole == 0 { "–" } else { "{(part * 200 + whole) / (i128(whole) * 2)}%" }
}

expect [percentage(0, 0), percentage(1, 3), percentage(2, 3), percentage(3, 3)]
  == ["–", "33%", "67%", "100%"]

// Returns the lines of a step's tooltip.
pub fn step_details(build: Build, id: StepId) -> List<Text> {
  step = build.steps[id]
  ready = build.ready(id)
  var lines: List<Text> = ["{step.name} on {step.worker}"]
  if build.blocker(id) is some(blocker) {
    lines.push(
      "waited {duration(ready - build.start)} for prerequisites, last for {build.steps[blocker].name}"
    )
  }

  lines.push("queued {duration(step.start - ready)}")
  lines.push("ran {duration(step.end - step.start)}, from {duration(step.start - build.start)}")
  lines + early_starts(build, id).map(sentence => "bad data: {sentence}")
}

// Returns the tooltip of a step on the chain, which also has the chain's figures if those differ.
pub fn link_details(build: Build, link: Link) -> List<Text> {
  var lines = step_details(build, link.step)
  recorded_queueing = build.steps[link.step].start - build.ready(link.step)
  if link.queued() < recorded_queueing or link.uncounted_running(build) > 0 {
    lines.push(
      "counted on the chain: queued {duration(link.queued())}, ran {duration(link.running())}"
    )
  }

  lines
}
