// Measures and prices the features that were dug.

import ./amounts { Quantity, Unit }
import ./comparables { Candidate, choose }
import ./items { Item }
import ./lines { Line, Price, Scale, derive, reprice }
import ./quotes { Quote }
import ./rates { Band, Terms }
import ./records { Feature }

// Returns a line for each item of the quote, and then one for each feature that no item covers.
pub fn excavation_lines(quote: Quote, features: [Feature]) -> List<Line> {
  var lines = List<Line>()
  for item in quote.items { lines.push(item_line(item, quote.band, features)) }
  for feature in features {
    if not quote.lists(feature) { lines.push(unlisted_line(quote, feature)) }
  }

  lines
}

fn item_line(item: Item, band: Band, features: [Feature]) -> Line {
  covered = features.filter(feature => item.covers(feature))
  quantity = item.measured_by.measure_all(covered)
  unit = item.measured_by.unit
  terms = Terms { unit, quantity: item.quantity, price: item.price, band }
  Line {
    item: item.code,
    description: if item.description.is_blank() { item.kind.written } else { item.description },
    quantity,
    unit,
    price: :quoted(reprice(terms, quantity)),
    records: covered.map(feature => feature.number),
  }
}

fn unlisted_line(quote: Quote, feature: Feature) -> Line {
  candidates = quote.items.map(item => Candidate {
    kinship: quote.comparable.kinship(item.kind, feature.kind),
    assumed: item.m3_per_unit.units,
    found: item.measured_by.volume_per_unit(feature).units,
  })

  match choose(candidates, quote.comparable.max_size_ratio) {
    :closest(at) => derived_line(quote.items[at], feature)
    :no_match(reason) => feature_line(feature, 1, :each, :unpriced(reason))
  }
}

// Measures the feature as the comparable item would, and scales that item's labor to its size.
fn derived_line(item: Item, feature: Feature) -> Line {
  quantity = item.measured_by.measure(feature)
  scale = Scale { found: item.measured_by.volume_per_unit(feature), assumed: item.m3_per_unit }
  derived = derive(item.code, item.price.labor, scale, quantity)
  feature_line(feature, quantity, item.measured_by.unit, :derived(derived))
}

fn feature_line(feature: Feature, quantity: Quantity, unit: Unit, take price: Price) -> Line {
  Line {
    item: feature.number,
    description: describe(feature),
    quantity,
    unit,
    price,
    records: [feature.number],
  }
}

fn describe(feature: Feature) -> Text {
  sides = [feature.length, feature.width, feature.depth]
  size = sides.map(side => side.text().without_trailing_zeros()).join(" x ")
  "{feature.kind}, {size} m"
}
