// How long each step runs in a replay.
import glob
import ./build { Step }

pub type Percent = Int where 0 <= it <= 1000
pub data Scale { pattern: Text, percent: Percent }
pub data NoMatch { pattern: Text }

// Reads PATTERN=PERCENT.
pub fn parse(text: Str) -> Scale? {
  (pattern, some(digits)) = text.cut_last('=') else return none
  Scale { pattern, percent: try Percent.of(try digits.parse_digits(10)) }
}

// Scales each step's recorded running time by the last of the scales that matches its name.
pub fn durations(steps: [Step], scales: [Scale]) -> List<Size> {
  var scaled = steps.map(step => scaled_time(step, 100))
  for scale in scales {
    wildcard = to_wildcard(scale.pattern)
    var has_matched = false
    for id, step in steps {
      if glob.matches_wildcard(wildcard, step.name) {
        scaled[id] = scaled_time(step, scale.percent)
        has_matched = true
      }
    }

    if not has_matched { fail NoMatch { pattern: scale.pattern } }
  }

  scaled
}

fn scaled_time(step: Step, percent: Percent) -> Size { (step.end - step.start) * percent / 100 }

// Escapes all that's special in a wildcard, apart from `*`.
fn to_wildcard(pattern: Str) -> Text { pattern.replace(`\`, `\\`).replace("?", `\?`) }
