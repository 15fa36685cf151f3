// The quote, and the checks that make it safe to measure against.

pub module

import json { Json }
import ./comparables { Comparables }
import ./items { Item }
import ./names { Name, first_repeat }
import ./rates { Band }
import ./records { Feature }

// A quote as the manager wrote it, before its items are checked against each other.
pub data Draft {
  title: Text = "",
  band: Band,
  items: List<Item>,
  comparable: Comparables = Comparables {},
}

pub Draft is Json { band as "band_percent" }

pub type Quote {
  pub readonly title: Text,
  pub readonly band: Band,
  pub readonly items: List<Item>,
  pub readonly comparable: Comparables,
}
  // No feature could be measured under two items.
  claim every i in 0..@items.size {
    every j in 0..i { not @items[j].overlaps(@items[i]) }
  }

pub type Conflict = repeated_code(Name) | overlap(first: Name, second: Name)

pub Conflict is Shown {
  fn text(self) -> Text {
    match self {
      :repeated_code(code) => "the code {code} is used twice"
      :overlap(first, second) => "items {first} and {second} cover the same kind at the same depth"
    }
  }
}

pub fn Quote.new(take draft: Draft) -> Quote fails Conflict {
  Draft { title, band, items, comparable } = take draft
  if first_repeat(items.map(item => item.code)) is some(code) { fail :repeated_code(code) }
  for at, item in items {
    if items[..at].first_where(earlier => earlier.overlaps(item)) is some(earlier) {
      fail :overlap(earlier.code, item.code)
    }
  }

  Quote { title, band, items, comparable }
}

// Reads a Draft from JSON. An unknown field is refused, since it may be a misspelled depth limit.
pub fn read_quote(text: Str) -> Quote fails Conflict | json.Error {
  Quote.new(json.decode_strict<Draft>(text))
}

// Tells whether the quote has an item for this feature.
pub fn Quote.lists(self, feature: Feature) -> Bool { @items.any(item => item.covers(feature)) }
