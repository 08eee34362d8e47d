import random

const header = "step,worker,start,end,needs\n"

fn refusal(log: Str) -> Text {
  _ = parse(log) catch e { return e.message }
  "accepted"
}

test "a prerequisite can be on a later row, and is only counted once" {
  expect parse(
    header + "link,w2,30,45, cc b.c ;cc a.c;cc b.c;\ncc a.c,w1,0,20,\ncc b.c,w2,5,9,\n"
  ).steps
    == [
      Step { name: "cc a.c", worker: "w1", start: 0, end: 20 },
      Step { name: "cc b.c", worker: "w2", start: 5, end: 9 },
      Step { name: "link", worker: "w2", start: 30, end: 45, needs: [0, 1] },
    ]
}

test "a prerequisite comes first even if it's recorded as running later" {
  steps = parse(header + "a,w,0,5,b\nb,w,7,9,\n").steps
  expect steps.map(step => "{step.name} {step.needs}") == ["b []", "a [0]"]
}

test "columns are found by name, as a spreadsheet might save them" {
  log = "\u{feff}Needs, End,Start,Cache,Worker,Step\r\n,9,-2,miss,w,\"a, b\"\r\n\r\n"
  expect parse(log).steps == [Step { name: "a, b", worker: "w", start: -2, end: 9 }]
}

test "timestamps can be in any zone, and lose what's finer than a millisecond" {
  build = parse(header + "a,w,2027-01-07T09:00:00.2509Z,2027-01-07T10:40:00+01:00,\n")
  expect build.length() == 2_399_750
}

test "a log that can't be charted is refused, with the line at fault" {
  expect refusal(header) == "the log has no steps"
  expect refusal("") == `the header has no "step" column`
  expect refusal("step,worker,start,end\na,w,0,1") == `the header has no "needs" column`
  expect refusal(header + "a,w,0,1")
    == "line 2: a row has a different number of cells than the header"
  expect refusal(header + " ,w,0,1,") == "line 2: the step has no name"
  expect refusal(header + "a,,0,1,") == "line 2: the worker has no name"
  expect refusal(header + "a;b,w,0,1,") == "line 2: a step's name can't have a semicolon"
  expect refusal(header + "a,w,2,1,") == `line 2: "a" ends before it starts`
  expect refusal(header + "a,w,0,1.5,")
    == `line 2: the end "1.5" isn't whole milliseconds or an RFC 3339 timestamp`
  expect refusal(header + "a,w,0,1000000000000000,") == "line 2: the end has over 15 digits"
  expect refusal(header + "a,w,0,2027-01-07T09:00:00Z,")
    == "line 2: the log mixes milliseconds with timestamps"
  expect refusal(header + "a,w,0,1,\nb,w,2027-01-07T09:00:00Z,2027-01-07T09:00:00Z,")
    == "line 3: the log mixes milliseconds with timestamps"
  expect refusal(header + "a,w,5,6,\na,w,0,1,") == `line 3: "a" is already on line 2`
  expect refusal(header + "a,w,0,1,b") == `line 2: "a" needs "b", which isn't in the log`
  expect refusal(header + "a,w,0,1,a") == `line 2: the prerequisites form a cycle: "a" needs "a"`
  expect refusal(header + "a,w,0,0,b\nb,w,0,0,c\nc,w,0,0,a")
    == `line 2: the prerequisites form a cycle: "a" needs "b" needs "c" needs "a"`
  expect parse([0xff]) fails Unusable { message: "the log isn't UTF-8 text" }
}

test "the order of the rows makes no difference" (seed: u64) {
  var rows: List<Text> = [
    "a,w,0,0,", "b,w,0,0,", "c,v,0,5,b;a", "d,w,0,5,e", "e,w,5,5,c", "f,v,5,5,",
  ]
  in_order = parse(header + rows.join("\n"))
  var rng = random.new(seed)
  rng.shuffle(edit rows)
  expect parse(header + rows.join("\n")).steps == in_order.steps
}

test "a damaged log is read or refused, and never panics" (position: u16, new_byte: u8?) {
  var log = concat([header, "a,w,0,5,\n\"b\",w,5,9,a\nc,v,9,12,a;b\n"])
  index = Int(position) % log.size
  if new_byte is some(byte) { log[index] = byte } else { log.truncate(index) }
  _ = parse(log) catch Unusable(_) { return }
}
