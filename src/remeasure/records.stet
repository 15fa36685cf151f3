// The crew's records: a register of the features that were dug, and one of the bags of finds.

pub module

import csv
import ./amounts { Kilograms, Meters }
import ./names { Name, are_distinct, first_repeat, key_of }

pub data Feature { number: Name, kind: Name, length: Meters, width: Meters, depth: Meters }

pub Feature is csv.Csv { number as "feature" }

pub type Pieces = Int where it >= 1
pub data Bag { number: Name, material: Name, pieces: Pieces, kg: Kilograms }

pub Bag is csv.Csv { number as "bag" }

pub type Records { pub readonly features: List<Feature>, pub readonly bags: List<Bag> }
  // No feature and no bag is recorded twice.
  claim every i in 0..@features.size {
    every j in 0..i { @features[j].number.key != @features[i].number.key }
  }
  claim every i in 0..@bags.size {
    every j in 0..i { @bags[j].number.key != @bags[i].number.key }
  }

pub type Repeated = feature(Name) | bag(Name)

pub Repeated is Shown {
  fn text(self) -> Text {
    match self {
      :feature(number) => "feature {number} is recorded twice"
      :bag(number) => "bag {number} is recorded twice"
    }
  }
}

// Refuses a number that's used twice, since one of its rows would be charged twice or not at all.
pub fn Records.new(take features: List<Feature>, take bags: List<Bag>) -> Records fails Repeated {
  claim if succeeds { result.features == old features and result.bags == old bags }
  claim succeeds
    == (are_distinct((old features).map(feature => feature.number))
      and are_distinct((old bags).map(bag => bag.number)))

  if first_repeat(features.map(feature => feature.number)) is some(number) { fail :feature(number) }
  if first_repeat(bags.map(bag => bag.number)) is some(number) { fail :bag(number) }
  Records { features, bags }
}

pub data MissingColumn { heading: Text }

pub MissingColumn is Shown {
  fn text(self) -> Text { "the first row has no column called {@heading}" }
}

// `line` is where the first of the rows starts.
pub data JoinedRows { line: Size }

pub JoinedRows is Shown {
  fn text(self) -> Text {
    "a quote mark on line {@line} joins rows (write out a ditto, or put a note on one line)"
  }
}

// Reads CSV with the columns feature, kind, length, width and depth.
pub fn read_features(text: Str) -> List<Feature>
    fails MissingColumn | JoinedRows | csv.ParseError | csv.RecordError {
  read_register<Feature>(text)
}

// Reads CSV with the columns bag, material, pieces and kg.
pub fn read_bags(text: Str) -> List<Bag>
    fails MissingColumn | JoinedRows | csv.ParseError | csv.RecordError {
  read_register<Bag>(text)
}

// Registers are typed into spreadsheets, so this allows for capitals in headings, spaces around
// cells, further columns and rows of empty cells. The `optional` columns may be left out.
internal fn read_register<Row: csv.Csv + Owned>(text: Str, optional: [Str] = []) -> List<Row> {
  if first_joined_row(text) is some(line) { fail JoinedRows { line } }
  register = with_plain_headings(text, csv.column_names<Row>(), optional)
  var reader = csv.named_reader(register, ','), rows = List<Row>()
  while reader.next() {
    if reader.row.all(cell => cell.is_blank()) { continue }
    rows.push(reader.decode<Row>(csv.RecordOptions { allow_missing: optional, trim_cells: true }))
  }

  rows
}

// Respells the used headings as their keys. The others are numbered, since a reader refuses any
// heading that's repeated, and they keep their line breaks, so that mistakes keep their lines.
fn with_plain_headings(text: Str, used: [Text], optional: [Str]) -> Text {
  var reader = csv.reader(text, ',')
  headings: List<Text> = if reader.next() { reader.row } else { [] }
  keys = headings.map(heading => key_of(heading))
  if used.first_where(each => not keys.has(each) and not optional.has(each)) is some(heading) {
    fail MissingColumn { heading }
  }

  var changes = List<csv.Change>()
  for column, key in keys {
    heading = if used.has(key) { key } else { "{column} {headings[column]}" }
    changes.push(:set(reader.row_number, column, heading))
  }

  csv.with_changes(text, csv.Writer.for_programs(','), changes) catch csv.MissingRow(_) {
    panic("the row of headings was just read")
  }
}

// CSV takes all that's between two stray quotes, such as ditto marks, for one cell, which can't
// always be told from a note of several lines. So this finds the first row, even the headings, in
// which two lines each have enough commas for a full row, and returns the line where it starts.
fn first_joined_row(text: Str) -> Size? {
  var reader = csv.reader(text, ',')
  if not reader.next() { return none }
  enough = reader.row.size - 1
  loop {
    if reader.row.any(cell => cell.has('\n')) {
      typed = reader.row.join(",")
      if typed.lines().count(line => line.count(",") >= enough) >= 2 { return reader.line }
    }

    if not reader.next() { return none }
  }
}
