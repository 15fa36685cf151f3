// The crew's records: a register of the features that were dug, and one of the bags of finds.

pub module

import csv
import ./amounts { Kilograms, Meters }
import ./names { Name, are_distinct, first_repeat, key_of }

pub data Feature { number: Name, kind: Name, length: Meters, width: Meters, depth: Meters }

pub Feature is csv.Csv { number as "feature" }

pub type Pieces = Int where it >= 1
pub data Bag { number: Name, material: Name, pieces: Pieces, kg: Kilograms }

pub Bag is csv.Csv { number as "bag" }

pub type Records { pub readonly features: List<Feature>, pub readonly bags: List<Bag> }
  // No feature and no bag is recorded twice.
  claim every i in 0..@features.size {
    every j in 0..i { @features[j].number.key != @features[i].number.key }
  }
  claim every i in 0..@bags.size {
    every j in 0..i { @bags[j].number.key != @bags[i].number.key }
  }

pub type Repeated = feature(Name) | bag(Name)

pub Repeated is Shown {
  fn text(self) -> Text {
    match self {
      :feature(number) => "feature {number} is recorded twice"
      :bag(number) => "bag {number} is recorded twice"
    }
  }
}

// Refuses a number that's used twice, since one of its rows would be charged twice or not at all.
pub fn Records.new(take features: List<Feature>, take bags: List<Bag>) -> Records fails Repeated {
  claim if succeeds { result.features == old features and result.bags == old bags }
  claim succeeds
    == (are_distinct((old features).map(feature => feature.number))
      and are_distinct((old bags).map(bag => bag.number)))

  if first_repeat(features.map(feature => feature.number)) is some(number) { fail :feature(number) }
  if first_repeat(bags.map(bag => bag.number)) is some(number) { fail :bag(number) }
  Records { features, bags }
}

pub data MissingColumn { heading: Text }

pub MissingColumn is Shown {
  fn text(self) -> Text { "the first row has no column called {@heading}" }
}

// `line` is where the first of the rows starts.
pub data JoinedRows { line: Size }

pub JoinedRows is Shown {
  fn text(self) -> Text {
    "a quote mark on line {@line} joins rows (write out a ditto, or put a note on one line)"
  }
}

// Reads CSV with the columns feature, kind, length, width and depth.
pub fn read_features(text: Str) -> List<Feature>
    fails MissingColumn | JoinedRows | csv.ParseError | csv.RecordError {
  read_register<Feature>(text)
}

// Reads CSV with the columns bag, material, pieces and kg.
pub fn read_bags(text: Str) -> List<Bag>
    fails MissingColumn | JoinedRows | csv.ParseError | csv.RecordError {
  read_register<Bag>(text)
}

// Registers are typed into spreadsheets, so this allows for capitals in headings, spaces around
// cells, further columns and rows of empty cells. The `optional` columns may be left out.
internal fn read_register<Row: csv.Csv + Owned>(text: Str, optional: [Str] = []) -> List<Row> {
  register = with_plain_headings(text, csv.column_names<Row>(), optional)
  var reader = csv.named_reader(register, ','), rows = List<Row>()
  while reader.next() {
    if reader.row.all(cell => cell.is_blank()) { continue }
    if holds_several_rows(reader.row) { fail JoinedRows { line: reader.line } }
    rows.push(reader.decode<Row>(csv.RecordOptions { allow_missing: optional, trim_cells: true }))
  }

  rows
}

// Respells the used headings as their keys. The others are numbered, since a reader refuses any
// heading that's repeated, and they keep their line breaks, so that mistakes keep their lines.
fn with_plain_headings(text: Str, used: [Text], optional: [Str]) -> Text {
  var reader = csv.reader(text, ',')
  headings: List<Text> = if reader.next() { reader.row } else { [] }
  keys = headings.map(heading => key_of(heading))
  if used.first_where(each => not keys.has(each) and not optional.has(each)) is some(heading) {
    fail MissingColumn { heading }
  }

  var changes = List<csv.Change>()
  for column, key in keys {
    heading = if used.has(key) { key } else { "{column} {headings[column]}" }
    changes.push(:set(reader.row_number, column, heading))
  }

  csv.with_changes(text, csv.Writer.for_programs(','), changes) catch csv.MissingRow(_) {
    panic("the row of headings was just read")
  }
}

// CSV takes all that's between two stray quotes, such as ditto marks, for one cell. A spreadsheet's
// note can have several lines too, but those aren't full rows with numbers in the same column.
fn holds_several_rows(cells: [Text]) -> Bool {
  if not cells.any(cell => cell.has('\n')) { return false }
  typed = cells.map(cell => if cell.has('\n') { cell } else { cell.replace(",", " ") }).join(",")
  var columns_with_numbers = Set<Int>()
  for line in typed.lines() {
    parts = line.split(',').list()
    if parts.size != cells.size { continue }
    for column, part in parts {
      if part.trim().to_float() is none { continue }
      if not columns_with_numbers.add(column) { return true }
    }
  }

  false
}
