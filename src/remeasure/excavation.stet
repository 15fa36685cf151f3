// Measures and prices the features that were dug. A feature that no item covers is unlisted, and an
// unlisted one that no agreement takes is left over.

part specs/excavation, proofs/excavation, proofs/excavation_capacity

import ./agreements {
  Agreement, Agreements, applies, for_work, has_sum, is_agreed_line, is_named, none_compete, takes,
}
import ./amounts { Quantity, Unit }
import ./capacity {
  all_features_fit, chosen_features_fit, cost_is_at_most, extent, feature_fits, features_fit,
  item_fits, max_quantity, max_size_ratio, most_m3_per_m2, most_per_extent, most_per_line,
  most_per_section, most_per_thousandth, one_feature_fits, price_fits, prices_fit, quote_fits,
  quoted_line_is_at_most, section_is_at_most, share_is_at_least, share_of,
}
import ./comparables {
  Candidate, Likeness, choose, gap, is_closest, just_one_is_closest, kinship_of, likeness,
  why_unpriced,
}
import ./items {
  FeatureUnit, Item, cubic_mm_per_unit, falls_under, liters, m3_of_all, names_of, thousandths,
}
import ./lines {
  Line, Price, Scale, derive, is_derived, is_quoted_line, is_same_line, larger_amount, reprice,
  rounded, stays_near_its_source, terms_decide_the_price, times_measured,
}
import ./names { Name, are_distinct, is_one_of, listed_once }
import ./negotiation { Figures, are_figures_for, figures_to_negotiate, measures }
import ./quotes { Quote }
import ./rates { Band, Terms }
import ./records { Feature, Records }

internal data Excavation { lines: List<Line>, to_negotiate: List<Figures> }

// Returns a line for each item of the quote, then one for each agreement, and then one for each
// feature that's left over.
internal fn price_excavation(quote: Quote, found: Records, agreed: Agreements) -> Excavation {
  proved require every agreement in agreed.list { applies(agreement, quote, found) }

  spec fits = quote_fits(quote) and features_fit(found.features) and prices_fit(agreed.list)

  claim if succeeds {
    is_excavation(result.lines, quote, found.features, agreed.list)
  }

  claim if succeeds {
    is_to_negotiate(result.to_negotiate, quote, found.features, agreed.list)
  }

  claim if succeeds {
    every feature in found.features { times_measured(result.lines, feature.number) == 1 }
  }

  claim if fits {
    succeeds and result.lines.sum(larger_amount) <= most_per_section
  }

  proof left_over_is_right(quote, found.features, agreed)
  proof each_part_fits(quote, found.features, agreed.list)

  unlisted = found.features.filter(feature => not quote.lists(feature))
  left_over = unlisted.filter(feature => not agreed.has(agreed.subject_of(feature)))
  item_lines = quote.items.map(item => item_line(item, quote.band, found.features))
  left_over_lines = left_over.map(feature => left_over_line(quote, feature))
  to_negotiate = figures_to_negotiate(left_over, left_over_lines)
  proof figures_are_right(to_negotiate, left_over_lines, quote, found.features, agreed.list)

  lines = item_lines + agreed_lines(agreed, unlisted) + left_over_lines
  proof each_feature_is_measured_once(lines, quote, found, agreed.list)
  proof excavation_is_at_most(lines, quote, found, agreed.list)
  Excavation { lines, to_negotiate }
}

fn item_line(item: Item, band: Band, features: [Feature]) -> Line {
  claim if succeeds { is_item_line(result, item, band, features) }
  claim if item_fits(item) and features_fit(features) { succeeds }

  proof item_quantity_fits(item, features)

  covered = features.filter(feature => item.covers(feature))
  quantity = item.measured_by.measure_all(covered)
  unit = item.measured_by.unit
  terms = Terms { unit, quantity: item.quantity, price: item.price, band }
  Line {
    item: item.code,
    description: if item.description.is_blank() { item.kind.written } else { item.description },
    quantity,
    unit,
    price: :quoted(reprice(terms, quantity)),
    records: covered.map(feature => feature.number),
  }
}

fn agreed_lines(agreed: Agreements, unlisted: [Feature]) -> List<Line> {
  claim if succeeds { are_agreed_lines(result, agreed.list, unlisted, agreed.list) }
  claim if prices_fit(agreed.list) and features_fit(unlisted) { succeeds }

  by_subject = unlisted.group_by(feature => agreed.subject_of(feature))
  var lines = List<Line>()
  for at, agreement in agreed.list {
    invariant are_agreed_lines(lines, agreed.list[..at], unlisted, agreed.list)

    if agreement.work != :excavation { continue }
    covered: [Feature] = by_subject.get(agreement.subject()) else []
    proof subject_is_taken(agreed, agreement, unlisted)
    proof chosen_features_fit(unlisted, feature => takes(agreement, feature, agreed.list))
    prove covered == taken(agreement, unlisted, agreed.list)
    lines.push(agreed_line(agreement, covered))
  }

  lines
}

fn agreed_line(agreement: Agreement, features: [Feature]) -> Line {
  require agreement.work == :excavation

  claim if succeeds { is_line_for(result, agreement, features) }
  claim if price_fits(agreement) and features_fit(features) { succeeds }

  proof all_features_fit(features)

  quantity: Quantity = match agreement.unit {
    :sum => 1
    :each => FeatureUnit.each.measure_all(features)
    :m => FeatureUnit.m.measure_all(features)
    :m2 => FeatureUnit.m2.measure_all(features)
    :m3 => m3_of_all(features)
    :kg | :box => never
  }

  proof cost_is_at_most(agreement.price, quantity, most_per_thousandth)
  agreement.line(quantity, features.map(feature => feature.number))
}

fn left_over_line(quote: Quote, feature: Feature) -> Line {
  claim if succeeds { is_left_over_line(result, quote, feature) }
  claim if quote_fits(quote) and feature_fits(feature) { succeeds }

  candidates = quote.items.map(item => Candidate {
    kinship: quote.comparable.kinship(item.names(), feature.kind),
    assumed: item.m3_per_unit.units,
    found: item.measured_by.volume_per_unit(feature).units,
  })

  prove candidates.map(likeness) == likenesses(quote, feature)
  match choose(candidates, quote.comparable.max_size_ratio) {
    :closest(at) => derived_line(quote.items[at], feature)
    :no_match(reason) => feature_line(feature, 1, :each, :unpriced(reason))
  }
}

// Measures the feature as the comparable item would, and scales that item's labor to its size.
fn derived_line(item: Item, feature: Feature) -> Line {
  claim if succeeds { is_derived_line(result, item, feature) }
  claim if derivation_fits(item, feature) { succeeds }

  proof derived_price_is_at_most(item, feature)

  quantity = item.measured_by.measure(feature)
  scale = Scale { found: item.measured_by.volume_per_unit(feature), assumed: item.m3_per_unit }
  derived = derive(item.code, item.price.labor, scale, quantity)
  feature_line(feature, quantity, item.measured_by.unit, :derived(derived))
}

fn feature_line(feature: Feature, quantity: Quantity, unit: Unit, take price: Price) -> Line {
  Line {
    item: feature.number,
    description: describe(feature),
    quantity,
    unit,
    price,
    records: [feature.number],
  }
}

fn describe(feature: Feature) -> Text {
  sides = [feature.length, feature.width, feature.depth]
  size = sides.map(side => side.text().without_trailing_zeros()).join(" x ")
  "{feature.kind}, {size} m"
}
