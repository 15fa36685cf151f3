// Why the excavation of a dig that's within capacity.stet's limits is never too large.

part of excavation

// The most that an unlisted feature can cost.
spec fn most_for(feature: Feature) -> Int { most_per_extent * extent(feature) }

// The item and the feature are within the limits, and near enough in size to be compared.
spec fn derivation_fits(item: Item, feature: Feature) -> Bool {
  soil = cubic_mm_per_unit(item.measured_by, feature)
  item_fits(item)
    and feature_fits(feature)
    and gap(item.m3_per_unit.units, soil) <= max_size_ratio.units
}

// No line of an item or a left-over feature is refused, and any part of the register fits too.
proof fn each_part_fits(quote: Quote, features: [Feature], agreements: [Agreement]) {
  spec unlisted = unlisted_in(quote, features)
  spec left_over = left_over_in(unlisted, agreements)

  claim if features_fit(features) { features_fit(unlisted) and features_fit(left_over) }
  claim if quote_fits(quote) and features_fit(features) {
    (every item in quote.items { not (item_line(item, quote.band, features) fails _) })
      and every feature in left_over { not (left_over_line(quote, feature) fails _) }
  }

  prove if features_fit(features) { features_fit(unlisted) }
}

proof fn item_quantity_fits(item: Item, features: [Feature]) {
  spec covered = features.filter(feature => falls_under(feature, item))

  claim if features_fit(features) {
    covered.sum(feature => thousandths(item.measured_by, feature)) <= max_quantity.units
  }

  prove covered.sum(feature => thousandths(item.measured_by, feature)) <= covered.sum(extent)
  prove covered.sum(extent) <= features.sum(extent)
}

proof fn derived_price_is_at_most(item: Item, feature: Feature) {
  spec soil = cubic_mm_per_unit(item.measured_by, feature)
  spec measured = thousandths(item.measured_by, feature)
  spec rate = rounded(item.price.labor.units * soil, item.m3_per_unit.units)

  claim if derivation_fits(item, feature) {
    soil <= Int.max_value()
      and measured <= max_quantity.units
      and rate <= 1000 * most_per_extent
      and rounded(rate * measured, 1000) <= most_per_extent * measured
  }

  one_feature_fits(item.measured_by, feature)
  if derivation_fits(item, feature) {
    scaled_by_at_most(item.price.labor.units, soil, item.m3_per_unit.units, max_size_ratio.units)
    prove rate <= 1000 * most_per_extent
    prove rate * measured <= 1000 * most_per_extent * measured
  }
}

proof fn excavation_is_at_most(
  lines: [Line],
  quote: Quote,
  found: Records,
  agreements: [Agreement],
) {
  require is_excavation(lines, quote, found.features, agreements)
  require every agreement in agreements { applies(agreement, quote, found) }
  require every feature in found.features { times_measured(lines, feature.number) == 1 }

  spec fits = quote_fits(quote) and features_fit(found.features) and prices_fit(agreements)

  claim if fits { lines.sum(larger_amount) <= most_per_section }

  if not fits { return }
  unlisted = unlisted_in(quote, found.features)
  for_excavation = for_work(agreements, :excavation)
  prove every at, line in lines {
    larger_amount(line)
      <= if at < quote.items.size {
        most_per_line
      } else {
        share_of(line, found.features, feature => feature.number, most_for)
      }
  } by {
    if at < quote.items.size {
      item_line_is_at_most(line, quote.items[at], quote.band, found.features)
    } else if at < quote.items.size + for_excavation.size {
      agreed_line_is_at_most(line, for_excavation[at - quote.items.size], quote, found, agreements)
    } else {
      left_over = left_over_in(unlisted, agreements)[at - quote.items.size - for_excavation.size]
      left_over_line_is_at_most(line, quote, found.features, left_over)
    }
  }

  section_is_at_most(lines, quote.items.size, found.features, feature => feature.number, most_for)
  prove found.features.sum(most_for) == most_per_extent * found.features.sum(extent)
}

proof fn item_line_is_at_most(line: Line, item: Item, band: Band, features: [Feature]) {
  require is_item_line(line, item, band, features), item_fits(item), features_fit(features)

  claim larger_amount(line) <= most_per_line

  item_quantity_fits(item, features)
  if line.price is :quoted(price) { quoted_line_is_at_most(line, price.terms) }
}

proof fn agreed_line_is_at_most(
  line: Line,
  agreement: Agreement,
  quote: Quote,
  found: Records,
  agreements: [Agreement],
) {
  spec unlisted = unlisted_in(quote, found.features)
  spec covered = taken(agreement, unlisted, agreements)

  require is_line_for(line, agreement, covered), agreement.work == :excavation
  require applies(agreement, quote, found), price_fits(agreement), features_fit(found.features)

  claim larger_amount(line) <= share_of(line, found.features, feature => feature.number, most_for)

  prove features_fit(unlisted)
  prove features_fit(covered)
  prove if agreement.unit == :sum {
    any feature in unlisted { takes(agreement, feature, agreements) }
  }

  prove if agreement.unit == :sum { covered.size > 0 }
  all_features_fit(covered)
  prove line.quantity.units <= most_m3_per_m2 * covered.sum(extent)
  cost_is_at_most(agreement.price, line.quantity, most_per_thousandth)
  prove covered.sum(most_for) == most_per_extent * covered.sum(extent)
  prove every feature in unlisted {
    if takes(agreement, feature, agreements) { line.records.has(feature.number) }
  } by {
    prove covered.has(feature)
  }

  share_is_at_least(
    line,
    unlisted,
    feature => feature.number,
    most_for,
    feature => takes(agreement, feature, agreements),
  )
  prove covered.sum(most_for) <= share_of(line, unlisted, feature => feature.number, most_for)
  prove share_of(line, unlisted, feature => feature.number, most_for)
    <= share_of(line, found.features, feature => feature.number, most_for)
}

proof fn left_over_line_is_at_most(
  line: Line,
  quote: Quote,
  features: [Feature],
  feature: Feature,
) {
  require is_left_over_line(line, quote, feature), features.has(feature)
  require quote_fits(quote), feature_fits(feature)

  claim larger_amount(line) <= share_of(line, features, each => each.number, most_for)

  prove every at, item in quote.items {
    if is_closest(likenesses(quote, feature), at, quote.comparable.max_size_ratio)
        and is_derived_line(line, item, feature) {
      larger_amount(line) <= most_for(feature)
    }
  } by {
    prove derivation_fits(item, feature)
    derived_price_is_at_most(item, feature)
    one_feature_fits(item.measured_by, feature)
  }

  prove larger_amount(line) <= most_for(feature)
  prove features.filter(each => line.records.has(each.number)).has(feature)
}
