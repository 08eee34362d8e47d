import random
import ./made_up { Brief, Few, Sketches, build_of, header, log_of }

fn refusal(log: Str) -> Text {
  _ = parse(log) catch e { return e.message }
  "accepted"
}

test "a prerequisite can be on a later row, and is only counted once" {
  expect parse(
    header + "link,w2,30,45, cc b.c ;cc a.c;cc b.c;\ncc a.c,w1,0,20,\ncc b.c,w2,5,9,\n"
  ).steps
    == [
      Step { name: "cc a.c", worker: "w1", start: 0, end: 20 },
      Step { name: "cc b.c", worker: "w2", start: 5, end: 9 },
      Step { name: "link", worker: "w2", start: 30, end: 45, needs: [0, 1] },
    ]
}

test "a prerequisite comes first even if it's recorded as running later" {
  steps = parse(header + "a,w,0,5,b\nb,w,7,9,\n").steps
  expect steps.map(step => "{step.name} {step.needs}") == ["b []", "a [0]"]
}

test "good data is read in order of start" (sketches: Sketches) {
  build = parse(log_of(build_of(sketches, allow_bad_data: false)))
  expect build.steps.map(step => step.start).is_sorted()
}

test "columns are found by name, as a spreadsheet might save them" {
  log = "\u{feff}Needs, End,Start,Cache,Worker,Step\r\n,9,-2,miss,w,\"a, b\"\r\n\r\n"
  expect parse(log).steps == [Step { name: "a, b", worker: "w", start: -2, end: 9 }]
}

test "timestamps can be in any zone, and lose what's finer than a millisecond" {
  build = parse(header + "a,w,2027-01-07T09:00:00.2509Z,2027-01-07T10:40:00+01:00,\n")
  expect build.length() == 2_399_750
}

test "a log that can't be charted is refused, with the line at fault" {
  expect refusal(header) == "the log has no steps"
  expect refusal("") == `the header has no "step" column`
  expect refusal("step,worker,start,end\na,w,0,1") == `the header has no "needs" column`
  expect refusal("step,worker,start,end,needs,Needs\na,w,0,1,,")
    == "line 1: two columns have the same name"
  expect refusal(header + "a,w,0,1")
    == "line 2: a row has a different number of cells than the header"
  expect refusal(header + " ,w,0,1,") == "line 2: the step has no name"
  expect refusal(header + "a,,0,1,") == "line 2: the worker has no name"
  expect refusal(header + "a;b,w,0,1,") == "line 2: a step's name can't have a semicolon"
  expect refusal(header + "a,w,2,1,") == `line 2: "a" ends before it starts`
  expect refusal(header + "a,w,0,1.5,")
    == `line 2: the end "1.5" isn't whole milliseconds or an RFC 3339 timestamp`
  expect refusal(header + "a,w,0,1000000000000000,") == "line 2: the end has over 15 digits"
  expect refusal(header + "a,w,0,2027-01-07T09:00:00Z,")
    == "line 2: the log mixes milliseconds with timestamps"
  expect refusal(header + "a,w,0,1,\nb,w,2027-01-07T09:00:00Z,2027-01-07T09:00:00Z,")
    == "line 3: the log mixes milliseconds with timestamps"
  expect refusal(header + "a,w,5,6,\na,w,0,1,") == `line 3: "a" is already on line 2`
  expect refusal(header + "a,w,0,1,b") == `line 2: "a" needs "b", which isn't in the log`
  expect refusal(header + "a,w,0,1,a") == `line 2: the prerequisites form a cycle: "a" needs "a"`
  expect refusal(header + "a,w,0,0,b\nb,w,0,0,c\nc,w,0,0,a")
    == `line 2: the prerequisites form a cycle: "a" needs "b" needs "c" needs "a"`
  expect parse([0xff]) fails Unusable { message: "the log isn't UTF-8 text" }
}

test "a name that's only Unicode spaces is blank too" {
  blank = each("\u{a0}", "\u{200b}", "\u{3000} \u{3000}")
  expect refusal(header + "{blank},w,0,5,\nb,w,5,9,{blank}") == "line 2: the step has no name"
  expect refusal(header + "a,{blank},0,5,") == "line 2: the worker has no name"
}

test "the order of the rows makes no difference" (seed: u64) {
  var rows: List<Text> = [
    "a,w,0,0,", "b,w,0,0,", "c,v,0,5,b;a", "d,w,0,5,e", "e,w,5,5,c", "f,v,5,5,",
  ]
  in_order = parse(header + rows.join("\n"))
  var rng = random.new(seed)
  rng.shuffle(edit rows)
  expect parse(header + rows.join("\n")).steps == in_order.steps
}

test "a damaged log is read or refused, and never panics" (position: u16, new_byte: u8?) {
  var log = concat([header, "a,w,0,5,\n\"b\",w,5,9,a\nc,v,9,12,a;b\n"])
  index = Int(position) % log.size
  if new_byte is some(byte) { log[index] = byte } else { log.truncate(index) }
  _ = parse(log) catch Unusable(_) { return }
}

// Some of these differ only in case, begin with another, or need quotes.
const odd_names: List<Text> = [
  "b", "B", "b b", "a,b", "say \"b\"", "é", "two\nlines", "#1", "10", "9", "ba", "step", "a",
]

// A row, whose name is the one at its position in `odd_names`. Its `needs` are positions too.
data Entry { worker: Few, start: Few, duration: Few, needs: List<Brief> }
type Entries = List<Entry> where 1 <= it.size <= 13

// Ways of writing a log that make no difference to what it says. `seed` shuffles the rows, the
// columns and each row's prerequisites.
data Layout { seed: u64, is_padded: Bool, has_crlf: Bool, has_timestamps: Bool }

// Keeps just the needs that point to an earlier entry, though it may have run later.
fn without_cycles(take entries: Entries) -> Entries {
  for at in 0..entries.size {
    entries[at].needs = if at == 0 { [] } else { entries[at].needs.map(need => need % at) }
  }

  entries
}

fn written(entries: Entries, layout: Layout) -> Text {
  var rng = random.new(layout.seed), order = [0, 1, 2, 3, 4, 5]
  var rows = List<List<Text>>()
  pad = if layout.is_padded { " " } else { "" }
  for at, entry in entries {
    var needs: List<Text> = entry.needs.map(need => "{pad}{odd_names[need]}{pad}")
    rng.shuffle(edit needs)
    times: List<Text> = [entry.start, entry.start + entry.duration].map(ms => {
      if layout.has_timestamps { "1970-01-01T01:00:00.00{ms}9+01:00" } else { "{ms}" }
    })

    rows.push([odd_names[at], "w {entry.worker}", times[0], times[1], needs.join(";"), "b;a"])
  }

  rng.shuffle(edit rows)
  rng.shuffle(edit order)
  rows.insert(0, ["Step", "worker", "START", "end", "needs", "notes"])
  var writer = csv.Writer.for_programs(',', line_ending: if layout.has_crlf { :crlf } else { :lf })
  for row in rows {
    writer.write_row(order.map(column => "{pad}{row[column]}{pad}"))
  }

  writer.take_text()
}

test "the steps are the log's rows, with all of their prerequisites" (
  any_entries: Entries,
  layout: Layout,
) {
  entries = without_cycles(any_entries)
  steps = parse(written(entries, layout)).steps
  expect steps.size == entries.size
  for at, entry in entries {
    step =
      steps.first_where(each_step => each_step.name == odd_names[at]) else panic("a row is lost")
    expect step.worker == "w {entry.worker}"
    expect (step.start, step.end) == (entry.start, entry.start + entry.duration)
    expect step.needs.map(need => steps[need].name).sorted()
      == Set.of(entry.needs.map(need => odd_names[need])).keys().sorted()
  }
}

// Every command's output is made from the steps alone, so it can't differ either.
test "any log reads the same, whatever the order of its rows" (
  any_entries: Entries,
  one: Layout,
  another: Layout,
) {
  entries = without_cycles(any_entries)
  expect parse(written(entries, one)).steps == parse(written(entries, another)).steps
}

// An entry can run once all that it needs have. Any that never can are in a cycle, or behind one.
fn can_all_run(entries: Entries) -> Bool {
  var has_run = List.filled(entries.size, false)
  for _ in entries {
    for at, entry in entries { has_run[at] = entry.needs.all(need => has_run[need]) }
  }

  has_run.all(it_has => it_has)
}

test "a log is refused just when it has a cycle, and the message gives a real one" (
  any_entries: Entries,
  extra_needs: [(Brief, Brief); 2],
  layout: Layout,
) {
  var entries = without_cycles(any_entries)
  for (from, to) in extra_needs {
    size = entries.size
    entries[from % size].needs.push(to % size)
  }

  message = refusal(written(entries, layout))
  if can_all_run(entries) {
    expect message == "accepted"
    return
  }

  listing = message.cut_text(": the prerequisites form a cycle: ").1 else panic("it was {message}")
  cycle = listing.split_text(" needs ").map(quoted => {
    odd_names.find_where(name => "\"{name}\"" == quoted) else panic("{quoted} isn't a step")
  })

  expect cycle.size > 1 and cycle.first() == cycle.last()
  for at in 1..cycle.size {
    expect entries[cycle[at - 1]].needs.any(need => need == cycle[at])
  }
}

test "a long cycle is given in full" {
  size = each(1..=13)
  entries = List.filled_by(size, at => {
    Entry { worker: 0, start: Int(at > 0), duration: 0, needs: [(at + 1) % size] }
  })

  layout = Layout { seed: 0, is_padded: false, has_crlf: false, has_timestamps: false }
  listing = odd_names[..size].map(name => "\"{name}\" needs ").join("")
  expect refusal(written(entries, layout)).ends_with("form a cycle: {listing}\"b\"")
}

test "an unknown prerequisite is refused, wherever it is" (
  any_entries: Entries,
  position: Brief,
  layout: Layout,
) {
  var entries = without_cycles(any_entries)
  if entries.size == odd_names.size { return }
  (at, unknown) = (position % entries.size, entries.size)
  entries[at].needs.push(unknown)
  expect refusal(written(entries, layout))
    .ends_with(": \"{odd_names[at]}\" needs \"{odd_names[unknown]}\", which isn't in the log")
}
