// What the lines of the excavation have to be. The claims in excavation.stet are in these terms.

part of excavation

// The lines are those of the quote's items, then those of the agreements, and then those of the
// features that are left over.
pub spec fn is_excavation(
  lines: [Line],
  quote: Quote,
  features: [Feature],
  agreements: [Agreement],
) -> Bool {
  for_excavation = for_work(agreements, :excavation)
  left_over = left_over_in(unlisted_in(quote, features), agreements)
  lines.size == quote.items.size + for_excavation.size + left_over.size
    and (every at, item in quote.items { is_item_line(lines[at], item, quote.band, features) })
    and (every at, agreement in for_excavation {
      is_line_for(
        lines[quote.items.size + at],
        agreement,
        taken(agreement, unlisted_in(quote, features), agreements),
      )
    })
    and every at, feature in left_over {
      is_left_over_line(lines[quote.items.size + for_excavation.size + at], quote, feature)
    }
}

spec fn unlisted_in(quote: Quote, features: [Feature]) -> [Feature] {
  features.filter(feature => not quote.items.any(item => falls_under(feature, item)))
}

spec fn taken(agreement: Agreement, features: [Feature], agreements: [Agreement]) -> [Feature] {
  features.filter(feature => takes(agreement, feature, agreements))
}

spec fn left_over_in(features: [Feature], agreements: [Agreement]) -> [Feature] {
  features.filter(feature => not agreements.any(agreement => takes(agreement, feature, agreements)))
}

// There's a line for each of the chosen agreements that's for excavation, in their order.
spec fn are_agreed_lines(
  lines: [Line],
  chosen: [Agreement],
  unlisted: [Feature],
  agreements: [Agreement],
) -> Bool {
  for_excavation = for_work(chosen, :excavation)
  lines.size == for_excavation.size and every at, agreement in for_excavation {
    is_line_for(lines[at], agreement, taken(agreement, unlisted, agreements))
  }
}

// The line lists and measures just these features, at the agreed price.
spec fn is_line_for(line: Line, agreement: Agreement, features: [Feature]) -> Bool {
  measured = match agreement.unit {
    :sum => 1000
    :each => 1000 * features.size
    :m => features.sum(feature => thousandths(:m, feature))
    :m2 => features.sum(feature => thousandths(:m2, feature))
    :m3 => features.sum(liters)
    :kg | :box => return false
  }

  is_agreed_line(line, agreement, features.map(feature => feature.number), measured)
}

// The line lists and measures just the item's features, and has its quantity, price and band.
spec fn is_item_line(line: Line, item: Item, band: Band, features: [Feature]) -> Bool {
  covered = features.filter(feature => falls_under(feature, item))
  terms = Terms { unit: item.measured_by.unit, quantity: item.quantity, price: item.price, band }
  line.item == item.code
    and line.records == covered.map(feature => feature.number)
    and is_quoted_line(line, terms, covered.sum(feature => thousandths(item.measured_by, feature)))
}

// The feature is unpriced if no item is comparable, and otherwise priced from the closest.
spec fn is_left_over_line(line: Line, quote: Quote, feature: Feature) -> Bool {
  items = likenesses(quote, feature)
  limit = quote.comparable.max_size_ratio
  is_priced_right = if why_unpriced(items, limit) is some(reason) {
    line.price == :unpriced(reason) and line.quantity == 1 and line.unit == :each
  } else {
    any at, item in quote.items {
      is_closest(items, at, limit) and is_derived_line(line, item, feature)
    }
  }

  line.item == feature.number and line.records == [feature.number] and is_priced_right
}

// Each item is compared with the feature by the soil in one of the item's units.
spec fn likenesses(quote: Quote, feature: Feature) -> [Likeness] {
  quote.items.map(item => Likeness {
    kinship: kinship_of(quote.comparable, names_of(item), feature.kind),
    gap: gap(item.m3_per_unit.units, cubic_mm_per_unit(item.measured_by, feature)),
  })
}

spec fn is_derived_line(line: Line, item: Item, feature: Feature) -> Bool {
  line.unit == item.measured_by.unit
    and line.quantity.units == thousandths(item.measured_by, feature)
    and line.price is :derived(price)
    and is_derived(price, item.code, item.price.labor, line.quantity)
    and price.scale is some(soil)
    and soil.assumed == item.m3_per_unit
    and soil.found.units == cubic_mm_per_unit(item.measured_by, feature)
}

// There are figures for just the kinds that have an unpriced feature, once each, and they measure
// what a rate for the kind would take.
pub spec fn is_to_negotiate(
  kinds: [Figures],
  quote: Quote,
  features: [Feature],
  agreements: [Agreement],
) -> Bool {
  unlisted = unlisted_in(quote, features)
  left_over = left_over_in(unlisted, agreements)
  are_distinct(kinds.map(each => each.kind))
    and (every feature in left_over {
      if is_unpriced(feature, quote) {
        any each in kinds { each.kind.key == feature.kind.key }
      }
    })
    and every each in kinds {
      (any feature in left_over { is_unpriced(feature, quote) and feature.kind == each.kind })
        and measures(each, for_a_rate(each.kind, unlisted, agreements))
    }
}

spec fn is_unpriced(feature: Feature, quote: Quote) -> Bool {
  why_unpriced(likenesses(quote, feature), quote.comparable.max_size_ratio) is not none
}

spec fn for_a_rate(kind: Name, features: [Feature], agreements: [Agreement]) -> [Feature] {
  features.filter(feature => feature.kind.key == kind.key and not has_sum(feature, agreements))
}
