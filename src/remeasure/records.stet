// The crew's records: a register of the features that were dug, and one of the bags of finds.

pub module

import csv
import ./amounts { Kilograms, Meters }
import ./names { Name, are_distinct, first_repeat }
import ./registers { read_register }

// A caller can catch these without importing another module.
pub type JoinedRows = registers.JoinedRows
pub type MissingColumn = registers.MissingColumn

pub data Feature { number: Name, kind: Name, length: Meters, width: Meters, depth: Meters }

pub Feature is csv.Csv { number as "feature" }

pub type Pieces = Int where it >= 1
pub data Bag { number: Name, material: Name, pieces: Pieces, kg: Kilograms }

pub Bag is csv.Csv { number as "bag" }

pub type Records { pub readonly features: List<Feature>, pub readonly bags: List<Bag> }
  // No feature and no bag is recorded twice.
  claim every i in 0..@features.size {
    every j in 0..i { @features[j].number.key != @features[i].number.key }
  }
  claim every i in 0..@bags.size {
    every j in 0..i { @bags[j].number.key != @bags[i].number.key }
  }

pub type Repeated = feature(Name) | bag(Name)

pub Repeated is Shown {
  fn text(self) -> Text {
    match self {
      :feature(number) => "feature {number} is recorded twice"
      :bag(number) => "bag {number} is recorded twice"
    }
  }
}

// Refuses a number that's used twice, since one of its rows would be charged twice or not at all.
pub fn Records.new(take features: List<Feature>, take bags: List<Bag>) -> Records fails Repeated {
  claim if succeeds { result.features == old features and result.bags == old bags }
  claim succeeds
    == (are_distinct((old features).map(feature => feature.number))
      and are_distinct((old bags).map(bag => bag.number)))

  if first_repeat(features.map(feature => feature.number)) is some(number) { fail :feature(number) }
  if first_repeat(bags.map(bag => bag.number)) is some(number) { fail :bag(number) }
  Records { features, bags }
}

// Reads CSV with the columns feature, kind, length, width and depth.
pub fn read_features(text: Str) -> List<Feature>
    fails MissingColumn | JoinedRows | csv.ParseError | csv.RecordError {
  read_register<Feature>(text)
}

// Reads CSV with the columns bag, material, pieces and kg.
pub fn read_bags(text: Str) -> List<Bag>
    fails MissingColumn | JoinedRows | csv.ParseError | csv.RecordError {
  read_register<Bag>(text)
}
