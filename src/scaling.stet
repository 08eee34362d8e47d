// How long each step runs in a replay.
import glob
import ./build { Step }

pub type Percent = Int where 0 <= it <= 1000
pub data ScaleOption { pattern: Text, percent: Percent }
pub data NoMatch { pattern: Text }

// Reads PATTERN=PERCENT.
pub fn parse(text: Str) -> ScaleOption? {
  (pattern, some(digits)) = text.cut_last('=') else return none
  ScaleOption { pattern, percent: try Percent.of(try digits.parse_digits(10)) }
}

// Only the last scale that matches a step applies.
spec fn percent_for(step: Step, scales: [ScaleOption]) -> Percent {
  last = scales.last() else return 100
  if glob.matches_wildcard(to_wildcard(last.pattern), step.name) { return last.percent }
  percent_for(step, scales[..scales.size - 1])
}

// Scales each step's recorded running time, rounding down.
pub fn durations(steps: [Step], scales: [ScaleOption]) -> List<Size> {
  claim if succeeds { result.size == steps.size }
  claim if succeeds {
    every id, step in steps {
      result[id] == (step.end - step.start) * percent_for(step, scales) / 100
    }
  }

  var scaled = steps.map(step => scaled_time(step, 100))
  for at, scale in scales {
    invariant scaled.size == steps.size
    invariant every id, step in steps {
      scaled[id] == scaled_time(step, percent_for(step, scales[..at]))
    }

    wildcard = to_wildcard(scale.pattern)
    var has_matched = false
    for id, step in steps {
      invariant scaled.size == steps.size
      invariant every each in 0..steps.size {
        scaled[each] == scaled_time(
          steps[each],
          percent_for(steps[each], if each < id { scales[..at + 1] } else { scales[..at] }),
        )
      }

      if glob.matches_wildcard(wildcard, step.name) {
        scaled[id] = scaled_time(step, scale.percent)
        has_matched = true
      }
    }

    if not has_matched { fail NoMatch { pattern: scale.pattern } }
  }

  scaled
}

fn scaled_time(step: Step, percent: Percent) -> Size { (step.end - step.start) * percent / 100 }

// Escapes all that's special in a wildcard, apart from `*`.
fn to_wildcard(pattern: Str) -> Text { pattern.replace(`\`, `\\`).replace("?", `\?`) }
