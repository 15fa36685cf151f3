import ./records { read_bags }

// `seen` is what a reader makes of a character, whatever its case.
table Glyph   | typed: Str | seen: Str {
  letter      | "f"        | "f"
  capital     | "F"        | "f"
  accented    | "É"        | "é"
  digit       | "1"        | "1"
  hyphen      | "-"        | "-"
  space       | " "        | " "
  no_break    | "\u{a0}"   | " "
  thin_space  | "\u{2009}" | " "
  tab         | "\t"       | " "
  soft_hyphen | "\u{ad}"   | ""
  zero_width  | "\u{200b}" | ""
  direction   | "\u{200e}" | ""
  joiner      | "\u{2060}" | ""
  byte_order  | "\u{feff}" | ""
}

fn typed(glyphs: [Glyph]) -> Text { glyphs.map(glyph => glyph.typed).join("") }

fn seen(glyphs: [Glyph]) -> Text {
  glyphs.map(glyph => glyph.seen).join("").words().list().join(" ")
}

test "a name means what a reader sees in it, and is blank if that's nothing" (glyphs: List<Glyph>) {
  expect (Name.of(typed(glyphs))?.key else "") == seen(glyphs)
  expect (Name.of(typed(glyphs)) is none) == seen(glyphs).is_empty()
}

test "a heading means what a reader sees in it" (before: List<Glyph>, after: List<Glyph>) {
  register = "bag,material,pieces,{typed(before)}kg{typed(after)}\nB1,bone,1,2\n"
  if seen(before + after).is_empty() {
    expect read_bags(register).map(bag => bag.kg) == [2]
  } else {
    expect read_bags(register) fails records.MissingColumn { heading: "kg" }
  }
}
