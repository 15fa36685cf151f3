import ./agreements { read_agreements }
import ./records { read_bags }
import ./registers { MissingColumn }
import ./samples { account_of, agreements_of }

// `seen` is what a reader makes of a character, whatever its case.
table Glyph   | typed: Str | seen: Str {
  letter      | "f"        | "f"
  capital     | "F"        | "f"
  accented    | "É"        | "é"
  digit       | "1"        | "1"
  hyphen      | "-"        | "-"
  space       | " "        | " "
  no_break    | "\u{a0}"   | " "
  thin_space  | "\u{2009}" | " "
  tab         | "\t"       | " "
  soft_hyphen | "\u{ad}"   | ""
  zero_width  | "\u{200b}" | ""
  direction   | "\u{200e}" | ""
  joiner      | "\u{2060}" | ""
  byte_order  | "\u{feff}" | ""
  separator   | "\u{1f}"   | ""
  delete      | "\u{7f}"   | ""
}

fn typed(glyphs: [Glyph]) -> Text { glyphs.map(glyph => glyph.typed).join("") }

fn seen(glyphs: [Glyph]) -> Text {
  glyphs.map(glyph => glyph.seen).join("").words().list().join(" ")
}

test "a name means what a reader sees in it, and is blank if that's nothing" (glyphs: List<Glyph>) {
  expect (Name.of(typed(glyphs))?.key else "") == seen(glyphs)
  expect (Name.of(typed(glyphs)) is none) == seen(glyphs).is_empty()
}

test "a heading means what a reader sees in it" (before: List<Glyph>, after: List<Glyph>) {
  register = "bag,material,pieces,{typed(before)}kg{typed(after)}\nB1,bone,1,2\n"
  if seen(before + after).is_empty() {
    expect read_bags(register).map(bag => bag.kg) == [2]
  } else {
    expect read_bags(register) fails MissingColumn { heading: "kg" }
  }
}

test "a feature isn't charged twice because one copy of its number has an invisible mark" {
  expect account_of(["F1,pit,1,1,0.3", "F1\u{200e},pit,1,1,0.3"]) fails :feature(_)
}

test "a pit with an invisible mark in its kind is still a pit" {
  expect account_of(["F1,pit\u{200b},1,1,0.3"]).total == account_of(["F1,pit,1,1,0.3"]).total
}

// Tab, line feed, vertical tab, form feed, carriage return and next line.
const spacing_controls: List<Int> = [0x09, 0x0a, 0x0b, 0x0c, 0x0d, 0x85]

test "each control character is a space or else invisible, wherever names are compared" {
  code = each(0..0xa0)
  if 0x20 <= code < 0x7f { return }
  control = "{Char(u8(code))}"
  expect Name.of("F{control}1")?.key == if spacing_controls.has(code) { "f 1" } else { "f1" }
  expect Name.of("{control} {control}") is none

  rows: List<List<Text>> = [
    ["agreement", "work", "covers", "unit", "price{control}"],
    ["A1", "{control}storage", "leather", "kg{control}", "1"],
  ]
  register = rows.map(cells => cells.map(cell => "\"{cell}\"").join(",")).join("\n")
  expect read_agreements(register) == agreements_of(["A1,storage,leather,kg,1,"])
}
