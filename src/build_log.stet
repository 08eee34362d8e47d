// Reads a build's log, which is CSV with a row for each step, in any order.
import csv
import graph
import time
import ./build { Build, Step, StepId, Time }

// Why a log can't be charted at all.
pub data Unusable { message: Text }

const columns: List<Text> = ["step", "worker", "start", "end", "needs"]

// The two kinds of time have different zeros, so a log has to keep to one.
type TimeKind = milliseconds | timestamp

data Row { line: Int, name: Text, worker: Text, start: Time, end: Time, needs: List<Text> }
  where start <= end

pub fn parse(log: [u8]) -> Build {
  text = log.utf8() else fail Unusable { message: "the log isn't UTF-8 text" }
  var rows = read_rows(text) catch csv.ParseError(e) { fail at_line(e.line, "{e.kind.message()}") }
  if rows.is_empty() { fail Unusable { message: "the log has no steps" } }

  // Ties are broken by a step's position, which mustn't depend on the order of the rows.
  rows.sort_by(row => (row.start, row.end, row.name[..]))
  Build(in_dependency_order(rows, find_needs(rows)))
}

fn at_line(line: Int, problem: Str) -> Unusable { Unusable { message: "line {line}: {problem}" } }

fn read_rows(text: Str) -> List<Row> {
  var reader = csv.named_reader(text, ',')
  reader.rename_columns(name => name.trim().lower_ascii())
  if columns.first_where(column => not reader.names.has(column)) is some(missing) {
    fail Unusable { message: "the header has no \"{missing}\" column" }
  }

  var rows = List<Row>(), log_kind: TimeKind? = none
  while reader.next() {
    line = reader.line
    (start, start_kind) = read_time(reader, "start")
    (end, end_kind) = read_time(reader, "end")
    if start_kind != end_kind or (log_kind is some(kind) and kind != start_kind) {
      fail at_line(line, "the log mixes milliseconds with timestamps")
    }

    log_kind = start_kind
    name = read_name(reader, "step")
    if name.has(';') { fail at_line(line, "a step's name can't have a semicolon") }
    if end < start { fail at_line(line, "\"{name}\" ends before it starts") }
    rows.push(Row {
      line,
      name,
      worker: read_name(reader, "worker"),
      start,
      end,
      needs: split_needs(cell(reader, "needs")),
    })
  }

  rows
}

fn cell(reader: csv.Reader, column: Str) -> Str {
  (reader.get(column) else panic("the header has every column")).trim()
}

fn read_name(reader: csv.Reader, column: Str) -> Text {
  name = cell(reader, column)
  if name.is_empty() { fail at_line(reader.line, "the {column} has no name") }
  name
}

fn read_time(reader: csv.Reader, column: Str) -> (Time, TimeKind) {
  text = cell(reader, column)
  (ms, kind) = if time.parse(text) is some(moment) {
    (moment.ms(), TimeKind.timestamp)
  } else {
    number = text.to_int() else fail at_line(
      reader.line,
      "the {column} \"{text}\" isn't whole milliseconds or an RFC 3339 timestamp",
    )
    (number, TimeKind.milliseconds)
  }

  (Time.of(ms) else fail at_line(reader.line, "the {column} has over 15 digits"), kind)
}

// Returns each name once, in sorted order.
fn split_needs(text: Str) -> List<Text> {
  var names = List<Text>()
  for name in text.split(';') {
    if not name.is_blank() { names.push(name.trim()) }
  }

  names.sort()
  names.dedup()
  names
}

// Returns the positions of each row's prerequisites.
fn find_needs(rows: [Row]) -> List<List<Int>> {
  var positions = Map<Text, Int>()
  for position, row in rows {
    if positions.get(row.name) is some(other) {
      lines = [row.line, rows[other].line].sorted()
      fail at_line(lines[1], "\"{row.name}\" is already on line {lines[0]}")
    }

    positions[row.name] = position
  }

  rows.map(row => row.needs.map(need => {
    positions.get(need)
      else fail at_line(row.line, "\"{row.name}\" needs \"{need}\", which isn't in the log")
  }))
}

fn in_dependency_order(rows: [Row], needs: [List<Int>]) -> List<Step> {
  order = graph.Graph.of_lists(needs).reverse_toposort() catch cycle {
    fail describe_cycle(rows, cycle)
  }

  var ids: List<StepId> = List.filled(rows.size, 0)
  for id, position in order { ids[position] = id }
  order.map(position => {
    row = rows[position]
    Step {
      name: row.name,
      worker: row.worker,
      start: row.start,
      end: row.end,
      needs: needs[position].map(need => ids[need]),
    }
  })
}

fn describe_cycle(rows: [Row], cycle: graph.Cycle) -> Unusable {
  first = rows[cycle.nodes[0]]
  names = cycle.nodes.map(position => "\"{rows[position].name}\"").join(" needs ")
  at_line(first.line, "the prerequisites form a cycle: {names} needs \"{first.name}\"")
}
