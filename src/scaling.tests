import ./build { Time, max_time }

fn step(name: Str, end: Time) -> Step { Step { name, worker: "w", start: 0, end } }

fn scales_of(texts: [Str]) -> List<ScaleOption> {
  texts.map(text => parse(text) else panic("it's valid"))
}

fn is_match(pattern: Str, name: Str) -> Bool {
  _ = durations([step(name, 1)], [ScaleOption { pattern, percent: 0 }]) catch NoMatch(_) {
    return false
  }

  true
}

test "the percent follows the last equals sign, and is a whole number from 0 to 1000" {
  expect parse("cc opt=2=1000") == ScaleOption { pattern: "cc opt=2", percent: 1000 }
  expect parse(" a =0") == ScaleOption { pattern: " a ", percent: 0 }
  expect parse(each("a", "50", "a=", "a=1001", "a=-1", "a=+5", "a= 5", "a=1.5", "a=5%", "a=5="))
    is none
}

test "only the last pattern that matches applies, and the time is rounded down" {
  steps = [step("cc a", 3001), step("cc b", 2001), step("link", 7)]
  expect durations(steps, scales_of(["cc *=150", "cc a=50"])) == [1500, 3001, 7]
  expect durations(steps, scales_of(["cc a=50", "*=100"])) == [3001, 2001, 7]
}

test "the first pattern that matches no step is named" {
  expect durations([step("cc a", 1)], scales_of(["*=1", "cc=1", "ld=1"])) fails NoMatch {
    pattern: "cc",
  }
}

test "the longest step that a log can hold is scaled exactly" {
  longest = Step { name: "a", worker: "w", start: -max_time, end: max_time }
  expect durations([longest], scales_of(["a=999"])) == [19_979_999_999_999_980]
}

test "a pattern matches a whole name, case and all, and only a star is special" {
  expect is_match(each("*", "cc*", "*a.c", "c*c*c", "cc src/a.c*", "**cc src/a.c"), "cc src/a.c")
  expect not is_match(each("", "cc", "CC*", "?c*", "[c]c*", `\cc*`, `{cc,ld}*`), "cc src/a.c")
  expect is_match(`[a]?{b}\*\`, `[a]?{b}\c\`)
}

fn plainly_matches(pattern: [Char], name: [Char]) -> Bool {
  first = pattern.first() else return name.is_empty()
  if first != '*' {
    return name.first() == first and plainly_matches(pattern[1..], name[1..])
  }

  plainly_matches(pattern[1..], name) or (name.size > 0 and plainly_matches(pattern, name[1..]))
}

fn all_words(max_length: Size) -> List<Text> {
  var words: List<Text> = [""]
  if max_length == 0 { return words }
  for rest in all_words(max_length - 1) {
    for first in "aé*?\\\n".chars { words.push("{first}{rest}") }
  }

  words
}

test "every short pattern matches the names that a plain version says it does" {
  names = all_words(3)
  for pattern in all_words(4) {
    expect names.filter(name => is_match(pattern, name))
      == names.filter(name => plainly_matches(pattern.char_list(), name.char_list()))
  }
}
