// Names that people type: item codes, feature and bag numbers, kinds of feature and materials.

pub module

import unicode

// Two names mean the same thing if their keys are equal.
pub type Name { pub readonly written: Text, pub readonly key: Text }

// Returns none if the text is blank.
pub fn Name.of(text: Str) -> Name? {
  key = key_of(text)
  if key.is_empty() { return none }
  Name { written: unicode.trim(text), key }
}

// Leaves out case and spacing, and the invisible marks that come with pasted text.
internal fn key_of(text: Str) -> Text {
  var visible = ""
  for char in text.chars {
    if not is_invisible(char) { visible.push_char(char) }
  }

  unicode.name_key(unicode.words(visible).join(" "))
}

// A tab or a line break is a control character too, but it counts as a space.
fn is_invisible(char: Char) -> Bool {
  unicode.is_default_ignorable(char) or (unicode.category(char) == :control and not char.is_space())
}

pub Name is Shown, FromText {
  misfit = "can't be blank"

  fn text(self) -> Text { @written }
  fn read(text: Str) -> Name? { Name.of(text) }
}

// All that an item or a material goes by: its own name, and those in its `also`.
pub data Names { own: read Name, also: [Name] }

pub spec fn is_one_of(name: Name, names: Names) -> Bool {
  name.key == names.own.key or any other in names.also { name.key == other.key }
}

pub spec fn share_a_name(a: Names, b: Names) -> Bool {
  is_one_of(a.own, b) or any other in a.also { is_one_of(other, b) }
}

internal fn Names.has(self, name: Name) -> Bool {
  claim result == is_one_of(name, self)

  name.key == @own.key or @also.any(other => name.key == other.key)
}

internal fn Names.has_any(self, names: Names) -> Bool {
  claim result == share_a_name(names, self)

  @has(names.own) or names.also.any(name => @has(name))
}

pub spec fn are_distinct(names: [Name]) -> Bool {
  every i in 0..names.size {
    every j in 0..i { names[j].key != names[i].key }
  }
}

// Returns the first name that means the same as an earlier one.
pub fn first_repeat(names: [Name]) -> Name? {
  claim (result is none) == are_distinct(names)

  var seen = Set<Text>()
  for at, name in names {
    invariant every i in 0..at { seen.has(names[i].key) }
    invariant every key in seen {
      any i in 0..at { names[i].key == key }
    }

    invariant every i in 0..at {
      every j in 0..i { names[j].key != names[i].key }
    }

    if not seen.add(name.key) { return name }
  }

  none
}

// If no two rows share a number, a list of the chosen rows' numbers has each of those once.
pub proof fn listed_once<Row: Exact>(
  rows: [Row],
  number: fn(Row) -> Name,
  is_chosen: fn(Row) -> Bool,
) {
  require every i in 0..rows.size {
    every j in 0..i { number(rows[j]).key != number(rows[i]).key }
  }

  claim every row in rows {
    rows.filter(is_chosen).map(number).count_of(number(row)) == if is_chosen(row) { 1 } else { 0 }
  }

  if rows.size > 0 { listed_once(rows[..rows.size - 1], number, is_chosen) }
}

expect Name.of(" Post Hole ")?.key == "post hole"
expect Name.of(" \t") is none
expect first_repeat(["F1", "F2", "f1 "].filter_map(text => Name.of(text)))?.written == "f1"
expect first_repeat(["F1", "F10"].filter_map(text => Name.of(text))) is none
