// Measures and prices the features that were dug. A feature that no item covers is unlisted, and an
// unlisted one that no agreement takes is left over.

part specs/excavation, proofs/excavation

import ./agreements {
  Agreement, Agreements, applies, compete, for_work, has_sum, is_agreed_line, is_named, takes,
}
import ./amounts { Quantity, Unit }
import ./capacity {
  all_features_fit, cost_is_at_most, extent, feature_fits, features_fit, most_per_line, item_fits,
  max_size_ratio, most_for_quoted_lines, most_m3_per_m2, most_per_extent, most_per_thousandth,
  price_fits, most_per_section, one_feature_fits, prices_fit, quote_fits,
}
import ./comparables {
  Candidate, Likeness, choose, gap, is_closest, just_one_is_closest, kinship_of, likeness,
  why_unpriced,
}
import ./items { FeatureUnit, Item, cubic_mm_per_unit, falls_under, liters, m3_of_all, thousandths }
import ./lines {
  Line, Price, Scale, derive, is_derived, is_quoted_line, is_same_line, larger_amount, reprice,
  terms_decide_the_price, rounded, stays_near_its_source, times_measured,
}
import ./names { Name, are_distinct, is_one_of, listed_once }
import ./negotiation { Figures, figures_to_negotiate, measures }
import ./quotes { Quote }
import ./rates { Band, Terms }
import ./records { Feature, Records }

internal data Excavation { lines: List<Line>, to_negotiate: List<Figures> }

// Returns a line for each item of the quote, then one for each agreement, and then one for each
// feature that's left over.
internal fn price_excavation(quote: Quote, found: Records, agreed: Agreements) -> Excavation {
  proved require every agreement in agreed.list { applies(agreement, quote, found) }

  spec fits = quote_fits(quote) and features_fit(found.features) and prices_fit(agreed.list)

  claim if fits {
    succeeds and result.lines.sum(larger_amount) <= most_per_section
  }

  claim if succeeds {
    is_excavation(result.lines, quote, found.features, agreed.list)
  }

  claim if succeeds {
    every feature in found.features { times_measured(result.lines, feature.number) == 1 }
  }

  claim if succeeds {
    is_to_negotiate(result.to_negotiate, quote, found.features, agreed.list)
  }

  unlisted = found.features.filter(feature => not quote.lists(feature))
  left_over = unlisted.filter(feature => not agreed.has(agreed.subject_of(feature)))
  prove unlisted == unlisted_in(quote, found.features)
  prove every feature in unlisted {
    agreed.has(agreed.subject_of(feature))
      == agreed.list.any(agreement => takes(agreement, feature, agreed.list))
  }

  prove left_over == left_over_in(unlisted, agreed.list)
  prove if fits { features_fit(unlisted) }
  prove if fits { features_fit(left_over) }
  proof shared_out(quote, found, agreed.list)
  their_lines = left_over_lines(quote, left_over)
  to_negotiate = figures_to_negotiate(left_over, their_lines)
  prove every at, feature in left_over {
    (their_lines[at].price is :unpriced(_)) == is_unpriced(feature, quote)
  }

  prove every one in left_over {
    left_over.filter(feature => feature.kind.key == one.kind.key)
      == for_a_rate(one.kind, unlisted, agreed.list)
  } by {
    a_rate_would_take_what_is_left(unlisted, agreed.list, one)
  }

  Excavation {
    lines: item_lines(quote, found) + agreed_lines(agreed, unlisted) + their_lines,
    to_negotiate,
  }
}

fn item_lines(quote: Quote, found: Records) -> List<Line> {
  spec fits = quote_fits(quote) and features_fit(found.features)

  claim if fits {
    succeeds and result.sum(larger_amount) <= most_for_quoted_lines
  }

  claim if succeeds {
    result.size == quote.items.size and every at, item in quote.items {
      is_item_line(result[at], item, quote.band, found.features)
    }
  }

  claim if succeeds {
    every feature in found.features {
      times_measured(result, feature.number) == if quote.lists(feature) { 1 } else { 0 }
    }
  }

  var lines = List<Line>()
  for at, item in quote.items {
    invariant if fits { lines.sum(larger_amount) <= at * most_per_line }
    invariant lines.size == at and every i in 0..at {
      is_item_line(lines[i], quote.items[i], quote.band, found.features)
    }

    invariant every feature in found.features {
      times_measured(lines, feature.number)
        == if quote.items[..at].any(done => done.covers(feature)) { 1 } else { 0 }
    }

    lines.push(item_line(item, quote.band, found))
  }

  lines
}

// No item covers any of these features.
fn agreed_lines(agreed: Agreements, features: [Feature]) -> List<Line> {
  spec fits = features_fit(features)
    and prices_fit(agreed.list)
    and every agreement in agreed.list {
      if agreement.work == :excavation and agreement.unit == :sum {
        any feature in features { feature.number.key == agreement.covers.key }
      }
    }

  claim if fits {
    succeeds and result.sum(larger_amount) <= most_per_extent * features.sum(extent)
  }

  claim if succeeds {
    for_excavation = for_work(agreed.list, :excavation)
    result.size == for_excavation.size and every at, agreement in for_excavation {
      is_line_for(result[at], agreement, taken(agreement, features, agreed.list))
    }
  }

  claim if succeeds {
    every number: Name {
      times_measured(result, number)
        == times_recorded(taken_by_any(agreed.list, features, agreed.list), number)
    }
  }

  by_subject = features.group_by(feature => agreed.subject_of(feature))
  var lines = List<Line>()
  for at, agreement in agreed.list {
    invariant lines.size == for_work(agreed.list[..at], :excavation).size
    invariant every i, done in for_work(agreed.list[..at], :excavation) {
      is_line_for(lines[i], done, taken(done, features, agreed.list))
    }

    invariant if fits {
      lines.sum(larger_amount)
        <= most_per_extent * taken_by_any(agreed.list[..at], features, agreed.list).sum(extent)
    }

    invariant every number: Name {
      times_measured(lines, number)
        == times_recorded(taken_by_any(agreed.list[..at], features, agreed.list), number)
    }

    proof one_more_agreement(agreed.list, at, features)
    if agreement.work != :excavation { continue }
    covered: [Feature] = by_subject.get(agreement.subject()) else []
    prove every feature in features {
      (agreed.subject_of(feature) == agreement.subject()) == takes(agreement, feature, agreed.list)
    }

    prove covered == features.filter(feature => agreed.subject_of(feature) == agreement.subject())
    prove covered == taken(agreement, features, agreed.list)
    prove covered.sum(extent) <= features.sum(extent)
    prove if fits { features_fit(covered) }
    prove if fits and agreement.unit == :sum { covered.size > 0 }
    lines.push(agreed_line(agreement, covered))
  }

  lines
}

spec fn taken_by_any(
  chosen: [Agreement],
  features: [Feature],
  agreements: [Agreement],
) -> [Feature] {
  features.filter(feature => chosen.any(agreement => takes(agreement, feature, agreements)))
}

spec fn times_recorded(features: [Feature], number: Name) -> Int {
  features.count(feature => feature.number == number)
}

fn left_over_lines(quote: Quote, features: [Feature]) -> List<Line> {
  spec fits = quote_fits(quote) and features_fit(features)

  claim if fits {
    succeeds and result.sum(larger_amount) <= most_per_extent * features.sum(extent)
  }

  claim if succeeds {
    result.size == features.size
      and every at, feature in features { is_left_over_line(result[at], quote, feature) }
  }

  claim if succeeds {
    every number: Name {
      times_measured(result, number) == times_recorded(features, number)
    }
  }

  var lines = List<Line>()
  for at, feature in features {
    invariant if fits {
      lines.sum(larger_amount) <= most_per_extent * features[..at].sum(extent)
    }

    invariant lines.size == at
      and every i in 0..at { is_left_over_line(lines[i], quote, features[i]) }
    invariant every number: Name {
      times_measured(lines, number) == times_recorded(features[..at], number)
    }

    lines.push(left_over_line(quote, feature))
  }

  lines
}

fn item_line(item: Item, band: Band, found: Records) -> Line {
  claim if item_fits(item) and features_fit(found.features) {
    succeeds and larger_amount(result) <= most_per_line
  }

  claim if succeeds { is_item_line(result, item, band, found.features) }
  claim if succeeds {
    every feature in found.features {
      result.records.count_of(feature.number) == if item.covers(feature) { 1 } else { 0 }
    }
  }

  proof listed_once(found.features, feature => feature.number, feature => item.covers(feature))
  covered = found.features.filter(feature => item.covers(feature))
  prove covered.sum(feature => thousandths(item.measured_by, feature)) <= covered.sum(extent)
  prove covered.sum(extent) <= found.features.sum(extent)
  quantity = item.measured_by.measure_all(covered)
  unit = item.measured_by.unit
  terms = Terms { unit, quantity: item.quantity, price: item.price, band }
  Line {
    item: item.code,
    description: if item.description.is_blank() { item.kind.written } else { item.description },
    quantity,
    unit,
    price: :quoted(reprice(terms, quantity)),
    records: covered.map(feature => feature.number),
  }
}

fn agreed_line(agreement: Agreement, features: [Feature]) -> Line {
  require agreement.work == :excavation

  claim if succeeds { is_line_for(result, agreement, features) }
  claim if succeeds {
    every number: Name {
      result.records.count_of(number) == times_recorded(features, number)
    }
  }

  claim if price_fits(agreement)
      and features_fit(features)
      and (agreement.unit != :sum or features.size > 0) {
    succeeds and larger_amount(result) <= most_per_extent * features.sum(extent)
  }

  proof all_features_fit(features)

  quantity: Quantity = match agreement.unit {
    :sum => 1
    :each => FeatureUnit.each.measure_all(features)
    :m => FeatureUnit.m.measure_all(features)
    :m2 => FeatureUnit.m2.measure_all(features)
    :m3 => m3_of_all(features)
    :kg | :box => never
  }

  prove if features_fit(features) and (agreement.unit != :sum or features.size > 0) {
    quantity.units <= most_m3_per_m2 * features.sum(extent)
  }

  proof cost_is_at_most(agreement.price, quantity, most_per_thousandth)
  agreement.line(quantity, features.map(feature => feature.number))
}

fn left_over_line(quote: Quote, feature: Feature) -> Line {
  claim if quote_fits(quote) and feature_fits(feature) {
    succeeds and larger_amount(result) <= most_per_extent * extent(feature)
  }

  claim if succeeds { is_left_over_line(result, quote, feature) }

  candidates = quote.items.map(item => Candidate {
    kinship: quote.comparable.kinship(item.kind, feature.kind, item.also),
    assumed: item.m3_per_unit.units,
    found: item.measured_by.volume_per_unit(feature).units,
  })

  prove candidates.map(likeness) == likenesses(quote, feature)
  match choose(candidates, quote.comparable.max_size_ratio) {
    :closest(at) => derived_line(quote.items[at], feature)
    :no_match(reason) => feature_line(feature, 1, :each, :unpriced(reason))
  }
}

// Measures the feature as the comparable item would, and scales that item's labor to its size.
fn derived_line(item: Item, feature: Feature) -> Line {
  spec soil = cubic_mm_per_unit(item.measured_by, feature)
  spec is_near = gap(item.m3_per_unit.units, soil) <= max_size_ratio.units

  claim if succeeds { is_derived_line(result, item, feature) }
  claim if item_fits(item) and feature_fits(feature) and is_near {
    succeeds and larger_amount(result) <= most_per_extent * extent(feature)
  }

  proof {
    if is_near {
      scaled_by_at_most(item.price.labor.units, soil, item.m3_per_unit.units, max_size_ratio.units)
    }
  }

  proof one_feature_fits(item.measured_by, feature)
  quantity = item.measured_by.measure(feature)
  scale = Scale { found: item.measured_by.volume_per_unit(feature), assumed: item.m3_per_unit }
  derived = derive(item.code, item.price.labor, scale, quantity)
  proof cost_is_at_most(derived.rate, quantity, most_per_extent)
  feature_line(feature, quantity, item.measured_by.unit, :derived(derived))
}

fn feature_line(feature: Feature, quantity: Quantity, unit: Unit, take price: Price) -> Line {
  Line {
    item: feature.number,
    description: describe(feature),
    quantity,
    unit,
    price,
    records: [feature.number],
  }
}

fn describe(feature: Feature) -> Text {
  sides = [feature.length, feature.width, feature.depth]
  size = sides.map(side => side.text().without_trailing_zeros()).join(" x ")
  "{feature.kind}, {size} m"
}
