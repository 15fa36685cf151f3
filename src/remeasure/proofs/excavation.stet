// The lemmas about the lines that excavation.stet makes.

part of excavation

// A kind with a feature left over has no rate, so each of its features without a sum is left over.
proof fn a_rate_would_take_what_is_left(
  features: [Feature],
  agreements: [Agreement],
  one: Feature,
) {
  require left_over_in(features, agreements).has(one)

  claim left_over_in(features, agreements).filter(feature => feature.kind.key == one.kind.key)
    == for_a_rate(one.kind, features, agreements)

  prove not agreements.any(agreement => takes(agreement, one, agreements))
  prove not has_sum(one, agreements)
  prove every feature in features {
    if feature.kind.key == one.kind.key {
      agreements.any(agreement => takes(agreement, feature, agreements))
        == has_sum(feature, agreements)
    }
  }

  filter_twice(
    features,
    feature => not agreements.any(agreement => takes(agreement, feature, agreements)),
    feature => feature.kind.key == one.kind.key,
    feature => feature.kind.key == one.kind.key and not has_sum(feature, agreements),
  )
}

proof fn filter_twice(
  features: [Feature],
  first: fn(Feature) -> Bool,
  second: fn(Feature) -> Bool,
  both: fn(Feature) -> Bool,
) {
  require every feature in features { both(feature) == (first(feature) and second(feature)) }

  claim features.filter(first).filter(second) == features.filter(both)

  if features.size > 0 {
    filter_twice(features[..features.size - 1], first, second, both)
  }
}

// An agreement takes none of the features that the earlier ones took.
proof fn one_more_agreement(agreements: [Agreement], at: Int, features: [Feature]) {
  require 0 <= at < agreements.size, every j in 0..at { not compete(agreements[j], agreements[at]) }

  spec before = taken_by_any(agreements[..at], features, agreements)
  spec added = taken(agreements[at], features, agreements)
  spec after = taken_by_any(agreements[..at + 1], features, agreements)

  claim after.sum(extent) == before.sum(extent) + added.sum(extent)
  claim every number: Name {
    times_recorded(after, number) == times_recorded(before, number) + times_recorded(added, number)
  }

  if features.size > 0 {
    one_more_agreement(agreements, at, features[..features.size - 1])
    last = features[features.size - 1]
    prove if takes(agreements[at], last, agreements) {
      every j in 0..at { not takes(agreements[j], last, agreements) }
    }
  }
}

// Each feature is left to just one of an item, an agreement and a line of its own.
proof fn shared_out(quote: Quote, found: Records, agreements: [Agreement]) {
  spec unlisted = unlisted_in(quote, found.features)

  claim every feature in found.features {
    times_recorded(taken_by_any(agreements, unlisted, agreements), feature.number)
        + times_recorded(left_over_in(unlisted, agreements), feature.number)
      == if quote.items.any(item => falls_under(feature, item)) { 0 } else { 1 }
  }

  listed_once(
    found.features,
    feature => feature.number,
    feature => not quote.items.any(item => falls_under(feature, item)),
  )
  prove every number: Name {
    times_recorded(unlisted, number) == unlisted.map(feature => feature.number).count_of(number)
  }

  prove every number: Name {
    times_recorded(taken_by_any(agreements, unlisted, agreements), number)
        + times_recorded(left_over_in(unlisted, agreements), number)
      == times_recorded(unlisted, number)
  }
}

pub proof fn scaling_is_limited(
  lines: [Line],
  quote: Quote,
  features: [Feature],
  agreements: [Agreement],
) {
  require is_excavation(lines, quote, features, agreements)

  claim every line in lines { stays_near_its_source(line, quote.comparable.max_size_ratio) }

  prove every at, line in lines {
    stays_near_its_source(line, quote.comparable.max_size_ratio)
  } by {
    first = quote.items.size + for_work(agreements, :excavation).size
    if at >= first {
      scaling_of_one_is_limited(
        line,
        quote,
        left_over_in(unlisted_in(quote, features), agreements)[at - first],
      )
    }
  }
}

proof fn scaling_of_one_is_limited(line: Line, quote: Quote, feature: Feature) {
  require is_left_over_line(line, quote, feature)

  claim stays_near_its_source(line, quote.comparable.max_size_ratio)

  if line.price is :derived(price) and price.scale is some(soil) {
    limit = quote.comparable.max_size_ratio.units
    prove gap(soil.assumed.units, soil.found.units) <= limit
    scaled_by_at_most(price.labor.units, soil.found.units, soil.assumed.units, limit)
  }
}

proof fn scaled_by_at_most(labor: Int, found: Int, assumed: Int, limit: Int) {
  require labor >= 0, found >= 1, assumed >= 1, gap(assumed, found) <= limit

  claim rounded(labor * found, assumed) * 1000 <= labor * limit + 500

  prove found * 1000 <= limit * assumed
  prove labor * found * 1000 <= labor * limit * assumed
}

pub proof fn items_keep_their_lines(
  without: [Line],
  lines: [Line],
  quote: Quote,
  features: [Feature],
  agreements: [Agreement],
) {
  require is_excavation(without, quote, features, []),
    is_excavation(lines, quote, features, agreements)

  claim every at in 0..quote.items.size { is_same_line(without[at], lines[at]) } by {
    if without[at].price is :quoted(a) and lines[at].price is :quoted(b) {
      terms_decide_the_price(a, b, a.terms, lines[at].quantity)
    }
  }
}

pub proof fn a_sum_has_its_line(
  lines: [Line],
  quote: Quote,
  found: Records,
  agreements: [Agreement],
  agreement: Agreement,
  feature: Feature,
) {
  require is_excavation(lines, quote, found.features, agreements), applies(agreement, quote, found)
  require agreements.has(agreement), agreement.work == :excavation, agreement.unit == :sum
  require found.features.has(feature), agreement.covers.key == feature.number.key

  claim any line in lines {
    line.records.has(feature.number)
      and line.price is :agreed(price)
      and price.amount == agreement.price
  }

  unlisted = unlisted_in(quote, found.features)
  for_excavation = for_work(agreements, :excavation)
  prove every other in found.features {
    if other.number.key == feature.number.key { other == feature }
  }

  prove unlisted.has(feature)
  prove taken(agreement, unlisted, agreements).has(feature)
  prove for_excavation.has(agreement)
  if for_excavation.find(agreement) is some(at) {
    line = lines[quote.items.size + at]
    prove is_line_for(line, agreement, taken(agreement, unlisted, agreements))
    prove line.records.has(feature.number)
    prove line.price is :agreed(price) and price.amount == agreement.price
  }
}

pub proof fn other_features_keep_their_lines(
  without: [Line],
  lines: [Line],
  quote: Quote,
  found: Records,
  agreements: [Agreement],
  feature: Feature,
) {
  require is_excavation(without, quote, found.features, []),
    is_excavation(lines, quote, found.features, agreements)
  require found.features.has(feature), every item in quote.items { not falls_under(feature, item) }
  require not is_named(feature.number, :excavation, agreements),
    not is_named(feature.kind, :excavation, agreements)

  claim every a in without {
    every b in lines {
      if a.records.has(feature.number) and b.records.has(feature.number) { is_same_line(a, b) }
    }
  }

  prove every at, line in without {
    if line.records.has(feature.number) { is_left_over_line(line, quote, feature) }
  } by {
    is_in_its_own_line(without, at, quote, found, [], feature)
  }

  prove every at, line in lines {
    if line.records.has(feature.number) { is_left_over_line(line, quote, feature) }
  } by {
    is_in_its_own_line(lines, at, quote, found, agreements, feature)
  }

  prove every a in without {
    every b in lines {
      if is_left_over_line(a, quote, feature) and is_left_over_line(b, quote, feature) {
        is_same_line(a, b)
      }
    }
  } by {
    the_quote_decides_the_line(a, b, quote, feature)
  }
}

proof fn is_in_its_own_line(
  lines: [Line],
  at: Int,
  quote: Quote,
  found: Records,
  agreements: [Agreement],
  feature: Feature,
) {
  require is_excavation(lines, quote, found.features, agreements), 0 <= at < lines.size
  require found.features.has(feature), every item in quote.items { not falls_under(feature, item) }
  require not is_named(feature.number, :excavation, agreements),
    not is_named(feature.kind, :excavation, agreements)

  claim if lines[at].records.has(feature.number) { is_left_over_line(lines[at], quote, feature) }

  prove every other in found.features {
    if other.number == feature.number { other == feature }
  }

  unlisted = unlisted_in(quote, found.features)
  for_excavation = for_work(agreements, :excavation)
  if at < quote.items.size {
    prove not lines[at].records.has(feature.number)
  } else if at < quote.items.size + for_excavation.size {
    agreement = for_excavation[at - quote.items.size]
    prove is_line_for(lines[at], agreement, taken(agreement, unlisted, agreements))
    prove not takes(agreement, feature, agreements)
    prove not lines[at].records.has(feature.number)
  } else {
    other = left_over_in(unlisted, agreements)[at - quote.items.size - for_excavation.size]
    prove is_left_over_line(lines[at], quote, other) and found.features.has(other)
  }
}

proof fn the_quote_decides_the_line(a: Line, b: Line, quote: Quote, feature: Feature) {
  claim if is_left_over_line(a, quote, feature) and is_left_over_line(b, quote, feature) {
    is_same_line(a, b)
  }

  just_one_is_closest(likenesses(quote, feature), quote.comparable.max_size_ratio)
}

// The registers differ only in kinds, and the same features have one of the item's names in both.
pub spec fn are_renamed_features(one: [Feature], other: [Feature], item: Item) -> Bool {
  one.size == other.size and every at, feature in one {
    Feature { ..feature, kind: other[at].kind } == other[at]
      and is_one_of(feature.kind, item.kind, item.also)
        == is_one_of(other[at].kind, item.kind, item.also)
  }
}

pub proof fn renamed_features_measure_the_same(one: [Feature], other: [Feature], item: Item) {
  require are_renamed_features(one, other, item)

  spec a = one.filter(feature => falls_under(feature, item))
  spec b = other.filter(feature => falls_under(feature, item))

  claim a.map(feature => feature.number) == b.map(feature => feature.number)
  claim a.sum(feature => thousandths(item.measured_by, feature))
    == b.sum(feature => thousandths(item.measured_by, feature))

  if one.size > 0 {
    renamed_features_measure_the_same(one[..one.size - 1], other[..other.size - 1], item)
  }
}
