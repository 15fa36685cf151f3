import ./records { read_bags, read_features }

const feature_headings = "feature,kind,length,width,depth\n"
const bag_headings = "bag,material,pieces,kg\n"

const feature_columns: List<Text> = ["feature", "kind", "length", "width", "depth"]

type Column = Int where 0 <= it <= 5

// Headings and columns

test "a register is read as a spreadsheet saves it" {
  features = read_features(
    "\u{feff}Feature, Kind ,Notes,Depth,Length,Width\r\nF1, Pit ,\"ash, bone\",0.45, 1.2,1\r\n,,,,,\r\n"
  )
  expect features.map(f => "{f.number} {f.kind.key} {f.length} {f.width} {f.depth}")
    == ["F1 pit 1.200 1.000 0.450"]
}

test "a register may have no rows" {
  expect read_features(feature_headings).is_empty()
  expect read_bags(bag_headings).is_empty()
}

test "a register without its headings is refused, and not taken for an empty one" {
  text = each("", "F1,pit,3,2,1\n", "F1,pit,1,1,1\n", bag_headings)
  expect read_features(text) fails MissingColumn { heading: "feature" }
}

test "columns that aren't used may share a heading" {
  sheet =
    "feature,kind,length,width,depth,Dug by,Date,Checked by,Date\nF1,pit,1,1,0.3,AB,4/1,CD,5/1\n"
  expect read_features(sheet).map(feature => feature.depth) == [0.3]
}

table Extra | heading: Str {
  date      | "date"
  capital   | "Date "
  unnamed   | ""
  wrapped   | "Checked\nby"
  needed    | "KG"
}

test "other columns change nothing, but a second column of weights is refused" (
  extras: List<(Column, Extra)>,
) {
  var headings: List<Text> = ["bag", "material", "pieces", "kg"]
  var cells: List<Text> = ["B1", "bone", "3", "0.5"]
  for (column, extra) in extras {
    at = min(column, headings.size)
    headings.insert(at, extra.heading)
    cells.insert(at, "7")
  }

  var sheet = csv.Writer.for_programs(',')
  sheet.write_row(headings)
  sheet.write_row(cells)
  text = sheet.take_text()
  if extras.any(((_, extra)) => extra == :needed) {
    expect read_bags(text) fails csv.ParseError { kind: :duplicate_column, .. }
    return
  }

  expect read_bags(text) == read_bags("{bag_headings}B1,bone,3,0.5\n")
  expect read_bags(text.replace("0.5", "heavy")) fails csv.RecordError(mistake)
    and mistake.line == text.lines().size
}

// Ditto marks, stray quotes and notes of several lines

test "ditto marks, which CSV takes for quotes, don't hide a bag" {
  typed = """
    bag,feature,material,pieces,kg
    B1,F1,pottery,100,2
    B2,",pottery,300,6
    B3,",animal bone,100,2
    """

  expect read_bags(typed) fails JoinedRows { line: 3 }
}

test "a note may fill out one of its lines with commas, but not two" {
  sheet = "feature,kind,length,width,notes,depth\nF1,pit,1,1,\"ash,\n1 pin, a, b, c, d\",0.5\n"
  expect read_features(sheet) fails JoinedRows { line: 2 }
  expect read_features(sheet.replace("ash,", "ash")).map(feature => feature.depth) == [0.5]
}

test "joined rows are found as they were typed, whatever their number of cells" {
  typed = """
    feature,kind,length,width,"depth
    ",area,date
    F1,ditch,10,1,0.6,A,"
    F2,ditch,25,1,0.6,",4 Jan
    """

  expect read_features(typed) fails JoinedRows { line: 3 }
}

test "a stray quote that takes in a needed heading is refused as one" {
  typed = "feature,kind,length,width,\"depth\nF1,pit,1,1,0.5\"\n"
  expect read_features(typed) fails JoinedRows { line: 1 }
}

// What may be typed by hand in a cell of text.
table Jotting | typed: Str {
  word        | "ash"
  nothing     | ""
  ditto       | `"`
  left_open   | `"ash`
  inches      | `6"`
  quoted      | `"ash, bone"`
}

fn with_cell(take cells: List<Text>, at: Column, cell: Str) -> List<Text> {
  cells.insert(at, cell)
  cells
}

test "each typed line is read as its own feature, or else the register is refused" (
  at: Column,
  is_in_kind: Bool,
  jottings: List<Jotting>,
) {
  var lines: List<Text> = [with_cell(feature_columns, at, "notes").join(",")]
  var expected = List<Text>()
  for row, jotting in jottings {
    (kind, note) = if is_in_kind { (jotting.typed, "") } else { ("pit", jotting.typed) }
    lines.push(with_cell(["F{row}", kind, "{row + 1}", "1", "0.5"], at, note).join(","))
    expected.push("F{row} {row + 1}.000")
  }

  features = read_features(lines.join("\n")) catch _ {
    expect jottings.any(jotting => jotting is not :word | :quoted)
    return
  }

  expect features.map(feature => "{feature.number} {feature.length}") == expected
}

// What's typed in the three columns that aren't used.
type Margin = [Jotting; 3]

fn typed_line(cells: [Text], at: Column, margin: Margin) -> Text {
  (cells[..at] + margin.map(jotting => copy jotting.typed) + cells[at..]).join(",")
}

test "no full line is lost, whatever is jotted in the headings and the rows" (
  at: Column,
  headings: Margin?,
  margins: List<Margin>,
) {
  var lines: List<Text> = [typed_line(feature_columns, at, headings else [:word, :word, :word])]
  for row, margin in margins {
    lines.push(typed_line(["F{row}", "pit", "1", "1", "0.5"], at, margin))
  }

  typed = lines.join(each("\n", "\r\n"))
  features = read_features(typed) catch _ {
    expect typed.replace(Jotting.quoted.typed, "").has('"')
    return
  }

  // Stray quotes can add columns to the headings, and then these lines aren't full ones.
  if csv.rows(typed, ',')[0].size > 8 { return }
  expect features.map(feature => feature.number.written)
    == List.filled_by(margins.size, row => "F{row}")
}

table Scrap | typed: Str {
  word      | "ash"
  count     | " 12 sherds"
  comma     | ","
  commas    | ", bone, flint, shell, tile"
  quote     | `"`
  new_line  | "\n"
}

fn note_of(scraps: [Scrap]) -> Text { scraps.map(scrap => scrap.typed).join("") }

test "a spreadsheet's notes and headings are read, unless two lines of a row have five commas" (
  at: Column,
  heading: List<Scrap>,
  notes: List<List<Scrap>>,
) {
  var rows: List<List<Text>> = [with_cell(feature_columns, at, note_of(heading))]
  for row, scraps in notes {
    rows.push(with_cell(["F{row}", "pit", "1", "1", "0.5"], at, note_of(scraps)))
  }

  var sheet = "", first_joined: Int? = none
  for cells in rows {
    var writer = csv.Writer.for_programs(',')
    writer.write_row(cells)
    saved = writer.take_text()
    if first_joined is none and saved.lines().count(line => line.count(",") >= 5) >= 2 {
      first_joined = sheet.lines().size + 1
    }

    sheet += saved
  }

  if first_joined is some(line) {
    expect read_features(sheet) fails JoinedRows(joined) and joined.line == line
  } else {
    expect read_features(sheet).map(feature => feature.number.written)
      == List.filled_by(notes.size, row => "F{row}")
  }
}
