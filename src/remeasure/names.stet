// Names that people type: item codes, feature and bag numbers, kinds of feature and materials.

pub module

import unicode

// Two names mean the same thing if their keys are equal, so case and outer spaces don't matter.
pub type Name { pub readonly written: Text, pub readonly key: Text }

// Returns none if the text is blank.
pub fn Name.of(text: Str) -> Name? {
  written = unicode.trim(text)
  if written.is_empty() { return none }
  Name { written, key: unicode.name_key(written) }
}

pub Name is Shown, FromText {
  misfit = "can't be blank"

  fn text(self) -> Text { @written }
  fn read(text: Str) -> Name? { Name.of(text) }
}

// Returns the first name that means the same as an earlier one.
pub fn first_repeat(names: [Name]) -> Name? {
  claim if result is none {
    every i in 0..names.size {
      every j in 0..i { names[j].key != names[i].key }
    }
  }

  var seen = Set<Text>()
  for at, name in names {
    invariant every i in 0..at { seen.has(names[i].key) }
    invariant every i in 0..at {
      every j in 0..i { names[j].key != names[i].key }
    }

    if not seen.add(name.key) { return name }
  }

  none
}

expect Name.of(" Post Hole ")?.key == "post hole"
expect Name.of(" \t") is none
expect first_repeat(["F1", "F2", "f1 "].filter_map(text => Name.of(text)))?.written == "f1"
expect first_repeat(["F1", "F10"].filter_map(text => Name.of(text))) is none
