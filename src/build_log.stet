// Reads a build's log, which is CSV with a row for each step, in any order.
import csv
import graph
import time
import ./build { Build, Step, StepId, Time }

// Why a log can't be charted at all.
pub data Unusable { message: Text }

pub const columns: List<Text> = ["step", "worker", "start", "end", "needs"]

// The two kinds of time have different zeros, so a log has to keep to one.
type TimeKind = milliseconds | timestamp

data Row { line: Int, name: Text, worker: Text, start: Time, end: Time, needs: List<Text> }
  where start <= end

pub fn parse(log: [u8]) -> Build {
  text = log.utf8() else fail Unusable { message: "the log isn't UTF-8 text" }
  rows = read_rows(text) catch csv.ParseError(e) { fail at_line(e.line, "{e.kind.message()}") }
  to_build(rows)
}

// The step has the row's name, worker and times, and the prerequisites that the row names.
spec fn is_from(steps: [Step], step: Step, row: Row) -> Bool {
  step.name == row.name
    and step.worker == row.worker
    and step.start == row.start
    and step.end == row.end
    and step.needs.size == row.needs.size
    and every at, need in step.needs { need < steps.size and steps[need].name == row.needs[at] }
}

spec fn has_no_repeats(rows: [Row]) -> Bool {
  every at in 0..rows.size {
    every earlier in 0..at { rows[earlier].name != rows[at].name }
  }
}

fn to_build(take rows: List<Row>) -> Build {
  // A name stands for just one step.
  claim if succeeds { has_no_repeats(old rows) }

  // No row is lost or made up.
  claim if succeeds { result.steps.size == (old rows).size }
  claim if succeeds {
    every row in old rows {
      any step in result.steps { is_from(result.steps, step, row) }
    }
  }

  claim if succeeds {
    every step in result.steps {
      any row in old rows { is_from(result.steps, step, row) }
    }
  }

  if rows.is_empty() { fail Unusable { message: "the log has no steps" } }

  // Steps are drawn and flagged by position, which mustn't depend on the order of the rows.
  rows.sort_by(row => (row.start, row.end, row.name[..]))
  Build(in_dependency_order(rows, find_needs(rows)))
}

fn at_line(line: Int, problem: Str) -> Unusable { Unusable { message: "line {line}: {problem}" } }

fn read_rows(text: Str) -> List<Row> {
  var reader = csv.named_reader(text, ',')
  reader.rename_columns(name => name.trim().lower_ascii())
  if columns.first_where(column => not reader.names.has(column)) is some(missing) {
    fail Unusable { message: "the header has no \"{missing}\" column" }
  }

  var rows = List<Row>(), log_kind: TimeKind? = none
  while reader.next() {
    line = reader.line
    (start, start_kind) = read_time(reader, "start")
    (end, end_kind) = read_time(reader, "end")
    if start_kind != end_kind or (log_kind is some(kind) and kind != start_kind) {
      fail at_line(line, "the log mixes milliseconds with timestamps")
    }

    log_kind = start_kind
    name = read_name(reader, "step")
    if name.has(';') { fail at_line(line, "a step's name can't have a semicolon") }
    if end < start { fail at_line(line, "\"{name}\" ends before it starts") }
    rows.push(Row {
      line,
      name,
      worker: read_name(reader, "worker"),
      start,
      end,
      needs: split_needs(cell(reader, "needs")),
    })
  }

  rows
}

fn cell(reader: csv.Reader, column: Str) -> Str {
  (reader.get(column) else panic("the header has every column")).trim()
}

fn read_name(reader: csv.Reader, column: Str) -> Text {
  name = cell(reader, column)
  if name.is_blank() { fail at_line(reader.line, "the {column} has no name") }
  name
}

fn read_time(reader: csv.Reader, column: Str) -> (Time, TimeKind) {
  text = cell(reader, column)
  (ms, kind) = if time.parse(text) is some(moment) {
    (moment.ms(), TimeKind.timestamp)
  } else {
    number = text.to_int() else fail at_line(
      reader.line,
      "the {column} \"{text}\" isn't whole milliseconds or an RFC 3339 timestamp",
    )
    (number, TimeKind.milliseconds)
  }

  (Time.of(ms) else fail at_line(reader.line, "the {column} has over 15 digits"), kind)
}

// Returns each name once, in sorted order.
fn split_needs(text: Str) -> List<Text> {
  var names = List<Text>()
  for name in text.split(';') {
    if not name.is_blank() { names.push(name.trim()) }
  }

  names.sort()
  names.dedup()
  names
}

spec fn are_needs_of(rows: [Row], needs: [List<Int>]) -> Bool {
  needs.size == rows.size and every position, row in rows {
    needs[position].size == row.needs.size and every at, need in needs[position] {
      0 <= need < rows.size and rows[need].name == row.needs[at]
    }
  }
}

// Returns the positions of each row's prerequisites.
fn find_needs(rows: [Row]) -> List<List<Int>> {
  claim if succeeds { are_needs_of(rows, result) and has_no_repeats(rows) }

  var positions = Map<Text, Int>()
  for position, row in rows {
    invariant every name, at in positions { 0 <= at < position and rows[at].name == name }
    invariant every earlier in 0..position { positions.get(rows[earlier].name) == earlier }

    if positions.get(row.name) is some(other) {
      lines = [row.line, rows[other].line].sorted()
      fail at_line(lines[1], "\"{row.name}\" is already on line {lines[0]}")
    }

    positions[row.name] = position
  }

  rows.map(row => row.needs.map(need => {
    positions.get(need)
      else fail at_line(row.line, "\"{row.name}\" needs \"{need}\", which isn't in the log")
  }))
}

fn in_dependency_order(rows: [Row], needs: [List<Int>]) -> List<Step> {
  proved require are_needs_of(rows, needs)
  claim if succeeds { result.size == rows.size }
  claim if succeeds {
    every row in rows {
      any step in result { is_from(result, step, row) }
    }
  }

  claim if succeeds {
    every step in result {
      any row in rows { is_from(result, step, row) }
    }
  }

  order = graph.Graph.of_lists(needs).reverse_toposort() catch cycle {
    fail describe_cycle(rows, cycle)
  }

  var ids: List<StepId> = List.filled(rows.size, 0)
  for id, position in order {
    invariant every earlier in order[..id] { ids[earlier] < id and order[ids[earlier]] == earlier }

    ids[position] = id
  }

  prove every position in 0..rows.size {
    ids[position] < order.size and order[ids[position]] == position
  }

  steps = order.map(position => {
    row = rows[position]
    Step {
      name: row.name,
      worker: row.worker,
      start: row.start,
      end: row.end,
      needs: needs[position].map(need => ids[need]),
    }
  })

  prove every id, step in steps { is_from(steps, step, rows[order[id]]) }
  steps
}

fn describe_cycle(rows: [Row], cycle: graph.Cycle) -> Unusable {
  first = rows[cycle.nodes[0]]
  names = cycle.nodes.map(position => "\"{rows[position].name}\"").join(" needs ")
  at_line(first.line, "the prerequisites form a cycle: {names} needs \"{first.name}\"")
}
