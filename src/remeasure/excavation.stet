// Measures and prices the features that were dug.

import ./amounts { Quantity, Unit }
import ./comparables { Candidate, choose }
import ./items { Item }
import ./lines { Line, Price, Scale, derive, reprice, times_measured }
import ./names { listed_once }
import ./quotes { Quote }
import ./rates { Band, Terms }
import ./records { Feature, Records }

// Returns a line for each item of the quote, and then one for each feature that no item covers.
pub fn excavation_lines(quote: Quote, found: Records) -> List<Line> {
  claim if succeeds {
    every feature in found.features { times_measured(result, feature.number) == 1 }
  }

  var lines = List<Line>()
  for at, item in quote.items {
    invariant every feature in found.features {
      times_measured(lines, feature.number)
        == if quote.items[..at].any(done => done.covers(feature)) { 1 } else { 0 }
    }

    lines.push(item_line(item, quote.band, found))
  }

  for at, feature in found.features {
    invariant every i, each in found.features {
      times_measured(lines, each.number) == if i < at or quote.lists(each) { 1 } else { 0 }
    }

    if not quote.lists(feature) { lines.push(unlisted_line(quote, feature)) }
  }

  lines
}

fn item_line(item: Item, band: Band, found: Records) -> Line {
  claim if succeeds {
    every feature in found.features {
      result.records.count_of(feature.number) == if item.covers(feature) { 1 } else { 0 }
    }
  }

  proof listed_once(found.features, feature => feature.number, feature => item.covers(feature))
  covered = found.features.filter(feature => item.covers(feature))
  quantity = item.measured_by.measure_all(covered)
  unit = item.measured_by.unit
  terms = Terms { unit, quantity: item.quantity, price: item.price, band }
  Line {
    item: item.code,
    description: if item.description.is_blank() { item.kind.written } else { item.description },
    quantity,
    unit,
    price: :quoted(reprice(terms, quantity)),
    records: covered.map(feature => feature.number),
  }
}

fn unlisted_line(quote: Quote, feature: Feature) -> Line {
  claim if succeeds { result.records == [feature.number] }

  candidates = quote.items.map(item => Candidate {
    kinship: quote.comparable.kinship(item.kind, feature.kind),
    assumed: item.m3_per_unit.units,
    found: item.measured_by.volume_per_unit(feature).units,
  })

  match choose(candidates, quote.comparable.max_size_ratio) {
    :closest(at) => derived_line(quote.items[at], feature)
    :no_match(reason) => feature_line(feature, 1, :each, :unpriced(reason))
  }
}

// Measures the feature as the comparable item would, and scales that item's labor to its size.
fn derived_line(item: Item, feature: Feature) -> Line {
  quantity = item.measured_by.measure(feature)
  scale = Scale { found: item.measured_by.volume_per_unit(feature), assumed: item.m3_per_unit }
  derived = derive(item.code, item.price.labor, scale, quantity)
  feature_line(feature, quantity, item.measured_by.unit, :derived(derived))
}

fn feature_line(feature: Feature, quantity: Quantity, unit: Unit, take price: Price) -> Line {
  Line {
    item: feature.number,
    description: describe(feature),
    quantity,
    unit,
    price,
    records: [feature.number],
  }
}

fn describe(feature: Feature) -> Text {
  sides = [feature.length, feature.width, feature.depth]
  size = sides.map(side => side.text().without_trailing_zeros()).join(" x ")
  "{feature.kind}, {size} m"
}
