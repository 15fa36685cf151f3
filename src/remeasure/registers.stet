// Reads a register from CSV, whether it's of features, of finds or of agreements.

pub module

import csv
import ./names { key_of }

pub data MissingColumn { heading: Text }

pub MissingColumn is Shown {
  fn text(self) -> Text { "the first row has no column called {@heading}" }
}

// `line` is where the first of the rows starts.
pub data JoinedRows { line: Size }

pub JoinedRows is Shown {
  fn text(self) -> Text {
    "a quote mark on line {@line} joins rows (write out a ditto, or put a note on one line)"
  }
}

// Registers are typed into spreadsheets, so this allows for capitals in headings, spaces around
// cells, further columns and rows of empty cells. The `optional` columns may be left out.
internal fn read_register<Row: csv.Csv + Owned>(text: Str, optional: [Str] = []) -> List<Row> {
  if first_joined_row(text) is some(line) { fail JoinedRows { line } }
  register = with_plain_headings(text, csv.column_names<Row>(), optional)
  var reader = csv.named_reader(register, ','), rows = List<Row>()
  while reader.next() {
    if reader.row.all(cell => cell.is_blank()) { continue }
    rows.push(reader.decode<Row>(csv.RecordOptions { allow_missing: optional, trim_cells: true }))
  }

  rows
}

// Respells the used headings as their keys. The others are numbered, since a reader refuses any
// heading that's repeated, and they keep their line breaks, so that mistakes keep their lines.
fn with_plain_headings(text: Str, used: [Text], optional: [Str]) -> Text {
  var reader = csv.reader(text, ',')
  headings: List<Text> = if reader.next() { reader.row } else { [] }
  keys = headings.map(heading => key_of(heading))
  if used.first_where(each => not keys.has(each) and not optional.has(each)) is some(heading) {
    fail MissingColumn { heading }
  }

  var changes = List<csv.Change>()
  for column, key in keys {
    heading = if used.has(key) { key } else { "{column} {headings[column]}" }
    changes.push(:set(reader.row_number, column, heading))
  }

  csv.with_changes(text, csv.Writer.for_programs(','), changes) catch csv.MissingRow(_) {
    panic("the row of headings was just read")
  }
}

// CSV takes all that's between two stray quotes, such as ditto marks, for one cell, which can't
// always be told from a note of several lines. So this finds the first row, even the headings, in
// which two lines each have enough commas for a full row, and returns the line where it starts.
fn first_joined_row(text: Str) -> Size? {
  var reader = csv.reader(text, ',')
  if not reader.next() { return none }
  enough = reader.row.size - 1
  loop {
    if reader.row.any(cell => cell.has('\n')) {
      typed = reader.row.join(",")
      if typed.lines().count(line => line.count(",") >= enough) >= 2 { return reader.line }
    }

    if not reader.next() { return none }
  }
}
