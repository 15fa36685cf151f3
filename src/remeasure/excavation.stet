// Measures and prices the features that were dug.

import ./items { Item }
import ./lines { Line, Unpriced, reprice }
import ./quotes { Quote }
import ./rates { Band, Terms }
import ./records { Feature }

// Returns a line for each item of the quote, and then one for each feature that no item covers.
pub fn excavation_lines(quote: Quote, features: [Feature]) -> List<Line> {
  var lines = List<Line>()
  for item in quote.items { lines.push(item_line(item, quote.band, features)) }
  for feature in features {
    if not quote.lists(feature) { lines.push(unlisted_line(feature)) }
  }

  lines
}

fn item_line(item: Item, band: Band, features: [Feature]) -> Line {
  covered = features.filter(feature => item.covers(feature))
  quantity = item.measured_by.measure_all(covered)
  unit = item.measured_by.unit
  terms = Terms { unit, quantity: item.quantity, price: item.price, band }
  Line {
    work: :excavation,
    item: item.code,
    description: if item.description.is_blank() { item.kind.written } else { item.description },
    quantity,
    unit,
    price: :quoted(reprice(terms, quantity)),
    records: covered.map(feature => feature.number),
  }
}

fn unlisted_line(feature: Feature) -> Line {
  Line {
    work: :excavation,
    item: feature.number,
    description: describe(feature),
    quantity: 1,
    unit: :each,
    price: :unpriced(Unpriced { reason: :nothing_alike }),
    records: [feature.number],
  }
}

fn describe(feature: Feature) -> Text {
  sides = [feature.length, feature.width, feature.depth]
  size = sides.map(side => side.text().without_trailing_zeros()).join(" x ")
  "{feature.kind}, {size} m"
}
