// A small quote, and short ways to write records, for the other tests.

import ./records { Bag, Feature, read_bags, read_features }

pub const sample_quote = `
  {
    "title": "Test dig",
    "band_percent": 20,
    "items": [
      {"code": "P1", "kind": "pit", "depth_up_to": 0.5, "unit": "each", "quantity": 5,
       "price": {"rate": 85, "labor": 60, "fixed": 25}, "m3_per_unit": 0.4},
      {"code": "P2", "kind": "Pit", "deeper_than": 0.5, "depth_up_to": 1.2, "unit": "each",
       "quantity": 2, "price": {"rate": 300, "labor": 240, "fixed": 60},
       "m3_per_unit": 2},
      {"code": "D1", "kind": "ditch", "unit": "m", "quantity": 10,
       "price": {"rate": 50, "labor": 40, "fixed": 10}, "m3_per_unit": 0.5},
      {"code": "L1", "kind": "layer", "unit": "m2", "quantity": 20,
       "price": {"rate": 12, "labor": 10, "fixed": 2}, "m3_per_unit": 0.2}
    ],
    "comparable": {
      "groups": [["pit", "posthole"], ["ditch", "gully"], ["layer", "floor"]],
      "max_size_ratio": 3
    }
  }
  `

pub fn features_of(rows: [Text]) -> List<Feature> {
  read_features("feature,kind,length,width,depth\n" + rows.join("\n"))
}

pub fn feature_of(row: Str) -> Feature { features_of([row])[0] }
