// A small quote, and short ways to write records, for the other tests.

import ./agreements { Agreement, read_agreements }
import ./lines { Line }
import ./quotes { read_quote }
import ./records { Bag, Feature, Records, read_bags, read_features }
import ./remeasure { Account, revise }

pub const feature_headings = "feature,kind,length,width,depth"
pub const bag_headings = "bag,material,pieces,kg"
pub const agreement_headings = "agreement,work,covers,unit,price"  // kg_per_box may follow.

pub fn register(headings: Str, rows: [Text]) -> Text { "{headings}\n" + rows.join("\n") }

pub const sample_quote = `
  {
    "title": "Test dig",
    "band_percent": 20,
    "items": [
      {"code": "P1", "kind": "pit", "depth_up_to": 0.5, "unit": "each", "quantity": 5,
       "price": {"rate": 85, "labor": 60, "fixed": 25}, "m3_per_unit": 0.4},
      {"code": "P2", "kind": "Pit", "deeper_than": 0.5, "depth_up_to": 1.2, "unit": "each",
       "quantity": 2, "price": {"rate": 300, "labor": 240, "fixed": 60},
       "m3_per_unit": 2},
      {"code": "D1", "kind": "ditch", "unit": "m", "quantity": 10,
       "price": {"rate": 50, "labor": 40, "fixed": 10}, "m3_per_unit": 0.5},
      {"code": "L1", "kind": "layer", "unit": "m2", "quantity": 20,
       "price": {"rate": 12, "labor": 10, "fixed": 2}, "m3_per_unit": 0.2}
    ],
    "comparable": {
      "groups": [["pit", "posthole"], ["ditch", "gully"], ["layer", "floor"]],
      "max_size_ratio": 3
    }
  }
  `

// Gives the item with this code an m3_up_to.
pub fn with_size_limit(quote: Str, code: Str, m3: Str) -> Text {
  quote.replace("\"{code}\",", "\"{code}\", \"m3_up_to\": {m3},")
}

// Gives the item or the material with this code an `also`, which is written as JSON.
pub fn with_also(quote: Str, code: Str, also: Str) -> Text {
  quote.replace("\"{code}\",", "\"{code}\", \"also\": {also},")
}

pub fn features_of(rows: [Text]) -> List<Feature> {
  read_features(register(feature_headings, rows))
}

pub fn feature_of(row: Str) -> Feature { features_of([row])[0] }

pub fn account_of(features: [Text], quote: Str = sample_quote) -> Account {
  revise(read_quote(quote), Records.new(features_of(features), []))
}

pub const sample_dig: List<Text> = [
  "F1,pit,1,1,0.3",
  "F2,pit,2,2,1",
  "F3,ditch,12,1,0.5",
  "F4,pit,1,1,0.5",
  "F5,ditch,8,1,0.5",
  "F6,kiln,2,1.5,0.8",
  "F7,pit,2,2,0.6",
]

// A piece of pottery is taken to weigh 20 g, and a piece of brick 200 g.
pub const finds_quote = `
  {
    "band_percent": 20,
    "items": [],
    "finds": [
      {"code": "M1", "material": "pottery", "pieces": 500, "kg": 10, "kg_per_box": 6,
       "cleaning": {"rate": 22, "labor": 18, "fixed": 4},
       "reporting": {"rate": 1.1, "labor": 0.8, "fixed": 0.3},
       "storage": {"rate": 95, "labor": 70, "fixed": 25}},
      {"code": "M2", "material": "brick", "pieces": 100, "kg": 20, "kg_per_box": 10,
       "cleaning": {"rate": 5, "labor": 4, "fixed": 1},
       "reporting": {"rate": 2, "labor": 1.5, "fixed": 0.5},
       "storage": {"rate": 60, "labor": 50, "fixed": 10}}
    ],
    "comparable": {"groups": [["pottery", "brick", "tile"]]}
  }
  `

pub fn bags_of(rows: [Text]) -> List<Bag> { read_bags(register(bag_headings, rows)) }

pub fn agreements_of(rows: [Text]) -> List<Agreement> {
  read_agreements(register("{agreement_headings},kg_per_box", rows))
}

// One short text for each line, such as "P1 2.000 each 245.00 [F1 F2]".
pub fn summaries(lines: [Line]) -> List<Text> {
  lines.map(line => {
    amount = line.amount()?.text() else "unpriced"
    numbers = line.records.map(number => number.written).join(" ")
    "{line.item} {line.quantity} {line.unit.name} {amount} [{numbers}]"
  })
}
