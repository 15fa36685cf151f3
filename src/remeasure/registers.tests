import ./records { read_bags, read_features }
import ./samples { agreements_of, bag_headings, feature_headings }

const feature_columns: List<Text> = feature_headings.split(',').map(heading => copy heading)

type Column = Int where 0 <= it <= 5

// A row, with further cells put in before the column `at`.
fn with_cells(cells: [Text], at: Column, more: [Text]) -> List<Text> {
  cells[..at] + more + cells[at..]
}

// Headings and columns

test "a register is read as a spreadsheet saves it" {
  features = read_features(
    "\u{feff}Feature, Kind ,Notes,Depth,Length,Width\r\nF1, Pit ,\"ash, bone\",0.45, 1.2,1\r\n,,,,,\r\n"
  )
  expect features.map(f => "{f.number} {f.kind.key} {f.length} {f.width} {f.depth}")
    == ["F1 pit 1.200 1.000 0.450"]
}

test "a register may have no rows" {
  expect read_features("{feature_headings}\n").is_empty()
  expect read_bags("{bag_headings}\n").is_empty()
}

test "a register without its headings is refused, and not taken for an empty one" {
  text = each("", "F1,pit,3,2,1\n", "F1,pit,1,1,1\n", "{bag_headings}\n")
  expect read_features(text) fails MissingColumn { heading: "feature" }
}

test "columns that aren't used may share a heading" {
  sheet =
    "feature,kind,length,width,depth,Dug by,Date,Checked by,Date\nF1,pit,1,1,0.3,AB,4/1,CD,5/1\n"
  expect read_features(sheet).map(feature => feature.depth) == [0.3]
}

table Extra | heading: Str {
  date      | "date"
  capital   | "Date "
  unnamed   | ""
  wrapped   | "Checked\nby"
  needed    | "KG"
}

test "other columns change nothing, but a second column of weights is refused" (
  extras: List<(Column, Extra)>,
) {
  var headings: List<Text> = bag_headings.split(',').map(heading => copy heading)
  var cells: List<Text> = ["B1", "bone", "3", "0.5"]
  for (column, extra) in extras {
    at = min(column, headings.size)
    headings.insert(at, extra.heading)
    cells.insert(at, "7")
  }

  var sheet = csv.Writer.for_programs(',')
  sheet.write_row(headings)
  sheet.write_row(cells)
  text = sheet.take_text()
  if extras.any(((_, extra)) => extra == :needed) {
    expect read_bags(text) fails csv.ParseError { kind: :duplicate_column, .. }
    return
  }

  expect read_bags(text) == read_bags("{bag_headings}\nB1,bone,3,0.5\n")
  expect read_bags(text.replace("0.5", "heavy")) fails csv.RecordError(mistake)
    and mistake.line == text.lines().size
}

// Ditto marks, stray quotes and notes of several lines

test "ditto marks, which CSV takes for quotes, don't hide a bag" {
  typed = """
    bag,feature,material,pieces,kg
    B1,F1,pottery,100,2
    B2,",pottery,300,6
    B3,",animal bone,100,2
    """

  expect read_bags(typed) fails JoinedRows { line: 3 }
}

test "ditto marks don't hide an agreement" {
  expect agreements_of([
    "A1,cleaning,leather,each,35,",
    `A2,reporting,",sum,180,`,
    `A3,storage,",kg,120,`,
  ]) fails JoinedRows { line: 3 }
}

test "a note may fill out one of its lines with commas, but not two" {
  sheet = "feature,kind,length,width,notes,depth\nF1,pit,1,1,\"ash,\n1 pin, a, b, c, d\",0.5\n"
  expect read_features(sheet) fails JoinedRows { line: 2 }
  expect read_features(sheet.replace("ash,", "ash")).map(feature => feature.depth) == [0.5]
}

test "joined rows are found as they were typed, whatever their number of cells" {
  typed = """
    feature,kind,length,width,"depth
    ",area,date
    F1,ditch,10,1,0.6,A,"
    F2,ditch,25,1,0.6,",4 Jan
    """

  expect read_features(typed) fails JoinedRows { line: 3 }
}

test "a stray quote that takes in a needed heading is refused as one" {
  typed = "feature,kind,length,width,\"depth\nF1,pit,1,1,0.5\"\n"
  expect read_features(typed) fails JoinedRows { line: 1 }
}

// What may be typed by hand in a cell of text.
table Jotting | typed: Str {
  word        | "ash"
  nothing     | ""
  ditto       | `"`
  left_open   | `"ash`
  inches      | `6"`
  quoted      | `"ash, bone"`
}

test "each typed line is read as its own feature, or else the register is refused" (
  at: Column,
  is_in_kind: Bool,
  jottings: List<Jotting>,
) {
  var lines: List<Text> = [with_cells(feature_columns, at, ["notes"]).join(",")]
  var expected = List<Text>()
  for row, jotting in jottings {
    (kind, note) = if is_in_kind { (jotting.typed, "") } else { ("pit", jotting.typed) }
    lines.push(with_cells(["F{row}", kind, "{row + 1}", "1", "0.5"], at, [note]).join(","))
    expected.push("F{row} {row + 1}.000")
  }

  features = read_features(lines.join("\n")) catch _ {
    expect jottings.any(jotting => jotting is not :word | :quoted)
    return
  }

  expect features.map(feature => "{feature.number} {feature.length}") == expected
}

// What's typed in the three columns that aren't used.
type Margin = [Jotting; 3]

fn jotted(margin: Margin) -> List<Text> { margin.map(jotting => copy jotting.typed) }

test "no full line is lost, whatever is jotted in the headings and the rows" (
  at: Column,
  headings: Margin?,
  margins: List<Margin>,
) {
  var lines: List<Text> = [
    with_cells(feature_columns, at, jotted(headings else [:word, :word, :word])).join(","),
  ]
  for row, margin in margins {
    lines.push(with_cells(["F{row}", "pit", "1", "1", "0.5"], at, jotted(margin)).join(","))
  }

  typed = lines.join(each("\n", "\r\n"))
  features = read_features(typed) catch _ {
    expect typed.replace(Jotting.quoted.typed, "").has('"')
    return
  }

  // Stray quotes can add columns to the headings, and then these lines aren't full ones.
  if csv.rows(typed, ',')[0].size > 8 { return }
  expect features.map(feature => feature.number.written)
    == List.filled_by(margins.size, row => "F{row}")
}

table Scrap | typed: Str {
  word      | "ash"
  count     | " 12 sherds"
  comma     | ","
  commas    | ", bone, flint, shell, tile"
  quote     | `"`
  new_line  | "\n"
}

fn note_of(scraps: [Scrap]) -> Text { scraps.map(scrap => scrap.typed).join("") }

test "a spreadsheet's notes and headings are read, unless two lines of a row have five commas" (
  at: Column,
  heading: List<Scrap>,
  notes: List<List<Scrap>>,
) {
  var rows: List<List<Text>> = [with_cells(feature_columns, at, [note_of(heading)])]
  for row, scraps in notes {
    rows.push(with_cells(["F{row}", "pit", "1", "1", "0.5"], at, [note_of(scraps)]))
  }

  var sheet = "", first_joined: Int? = none
  for cells in rows {
    var writer = csv.Writer.for_programs(',')
    writer.write_row(cells)
    saved = writer.take_text()
    if first_joined is none and saved.lines().count(line => line.count(",") >= 5) >= 2 {
      first_joined = sheet.lines().size + 1
    }

    sheet += saved
  }

  if first_joined is some(line) {
    expect read_features(sheet) fails JoinedRows(joined) and joined.line == line
  } else {
    expect read_features(sheet).map(feature => feature.number.written)
      == List.filled_by(notes.size, row => "F{row}")
  }
}
