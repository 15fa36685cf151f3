// The quote, and the checks that make it safe to measure against.

pub module

import json { Json }
import ./comparables { Comparables }
import ./items { Item, clash }
import ./materials { Material, are_named_apart, is_called }
import ./names { Name, are_distinct, first_repeat }
import ./rates { Band }
import ./records { Feature }

// A quote as the manager wrote it, before its items are checked against each other.
pub data Draft {
  title: Text = "",
  band: Band,
  items: List<Item>,
  materials: List<Material> = [],
  comparable: Comparables = Comparables {},
}

pub Draft is Json {
  band as "band_percent"
  materials as "finds"
}

pub type Quote {
  pub readonly title: Text,
  pub readonly band: Band,
  pub readonly items: List<Item>,
  pub readonly materials: List<Material>,
  pub readonly comparable: Comparables,
}
  // No feature could be measured under two items.
  claim every i in 0..@items.size {
    every j in 0..i { not clash(@items[j], @items[i]) }
  }
  // Nor could a bag of finds.
  claim are_named_apart(@materials)
  // A code in the account stands for just one item or material.
  claim are_distinct(codes_of(@items, @materials))

pub spec fn codes_of(items: [Item], materials: [Material]) -> [Name] {
  items.map(item => item.code) + materials.map(material => material.code)
}

pub spec fn is_sound(draft: Draft) -> Bool {
  are_distinct(codes_of(draft.items, draft.materials))
    and are_named_apart(draft.materials)
    and every i in 0..draft.items.size {
      every j in 0..i { not clash(draft.items[j], draft.items[i]) }
    }
}

pub type Conflict =
  | repeated_code(Name)
  | repeated_material(Name)
  | overlap(first: Name, second: Name)

pub Conflict is Shown {
  fn text(self) -> Text {
    match self {
      :repeated_code(code) => "the code {code} is used twice"
      :repeated_material(name) => "the material {name} is quoted twice"
      :overlap(first, second) => "items {first} and {second} cover the same kind at the same depth"
    }
  }
}

pub fn Quote.new(take draft: Draft) -> Quote fails Conflict {
  spec given = old draft

  claim succeeds == is_sound(given)
  claim if succeeds {
    result.title == given.title
      and result.band == given.band
      and result.items == given.items
      and result.materials == given.materials
      and result.comparable == given.comparable
  }

  Draft { title, band, items, materials, comparable } = take draft
  codes = items.map(item => item.code) + materials.map(material => material.code)
  if first_repeat(codes) is some(code) { fail :repeated_code(code) }
  if first_shared_name(materials) is some(name) { fail :repeated_material(name) }
  for at, item in items {
    if items[..at].first_where(earlier => earlier.overlaps(item)) is some(earlier) {
      fail :overlap(earlier.code, item.code)
    }
  }

  Quote { title, band, items, materials, comparable }
}

// Returns the first name of a material that an earlier material has too.
fn first_shared_name(materials: [Material]) -> Name? {
  claim (result is none) == are_named_apart(materials)

  var taken = Set<Text>()
  for at, material in materials {
    invariant are_named_apart(materials[..at])
    invariant every name: Name {
      taken.has(name.key) == any done in materials[..at] { is_called(done, name) }
    }

    names = [material.name] + material.also
    if names.first_where(name => taken.has(name.key)) is some(name) { return name }
    taken.extend(names.map(name => name.key))
  }

  none
}

// Reads a Draft from JSON. An unknown field is refused, since it may be a misspelled limit.
pub fn read_quote(text: Str) -> Quote fails Conflict | json.Error {
  Quote.new(json.decode_strict<Draft>(text))
}

// Tells whether the quote has an item for this feature.
pub fn Quote.lists(self, feature: Feature) -> Bool { @items.any(item => item.covers(feature)) }

pub fn Quote.lists_material(self, name: Name) -> Bool {
  @materials.any(material => material.goes_by(name))
}
