// The lemmas about the lines that excavation.stet makes.

part of excavation

// The features that are grouped under an agreement's subject are those that it takes.
proof fn subject_is_taken(agreed: Agreements, agreement: Agreement, unlisted: [Feature]) {
  require agreed.list.has(agreement)

  claim unlisted.filter(feature => agreed.subject_of(feature) == agreement.subject())
    == taken(agreement, unlisted, agreed.list)

  prove every feature in unlisted {
    (agreed.subject_of(feature) == agreement.subject()) == takes(agreement, feature, agreed.list)
  }
}

// The code and the spec agree on which features are unlisted, and which are left over.
proof fn left_over_is_right(quote: Quote, features: [Feature], agreed: Agreements) {
  spec unlisted = unlisted_in(quote, features)

  claim features.filter(feature => not quote.lists(feature)) == unlisted
  claim unlisted.filter(feature => not agreed.has(agreed.subject_of(feature)))
    == left_over_in(unlisted, agreed.list)

  prove every feature in unlisted {
    agreed.has(agreed.subject_of(feature))
      == agreed.list.any(agreement => takes(agreement, feature, agreed.list))
  }
}

// The figures for the left-over features, which have these lines, are those to negotiate on.
proof fn figures_are_right(
  kinds: [Figures],
  lines: [Line],
  quote: Quote,
  features: [Feature],
  agreements: [Agreement],
) {
  spec unlisted = unlisted_in(quote, features)
  spec left_over = left_over_in(unlisted, agreements)

  require lines.size == left_over.size
  require every at, feature in left_over { is_left_over_line(lines[at], quote, feature) }
  require are_figures_for(kinds, left_over, lines)

  claim is_to_negotiate(kinds, quote, features, agreements)

  prove every at, feature in left_over {
    (lines[at].price is :unpriced(_)) == is_unpriced(feature, quote)
  }

  prove every one in left_over {
    left_over.filter(feature => feature.kind.key == one.kind.key)
      == for_a_rate(one.kind, unlisted, agreements)
  } by {
    a_rate_would_take_what_is_left(unlisted, agreements, one)
  }
}

// A kind with a feature left over has no rate, so each of its features without a sum is left over.
proof fn a_rate_would_take_what_is_left(
  features: [Feature],
  agreements: [Agreement],
  one: Feature,
) {
  require left_over_in(features, agreements).has(one)

  claim left_over_in(features, agreements).filter(feature => feature.kind.key == one.kind.key)
    == for_a_rate(one.kind, features, agreements)

  prove not agreements.any(agreement => takes(agreement, one, agreements))
  prove not has_sum(one, agreements)
  prove every feature in features {
    if feature.kind.key == one.kind.key {
      agreements.any(agreement => takes(agreement, feature, agreements))
        == has_sum(feature, agreements)
    }
  }

  filter_twice(
    features,
    feature => not agreements.any(agreement => takes(agreement, feature, agreements)),
    feature => feature.kind.key == one.kind.key,
    feature => feature.kind.key == one.kind.key and not has_sum(feature, agreements),
  )
}

proof fn filter_twice(
  features: [Feature],
  first: fn(Feature) -> Bool,
  second: fn(Feature) -> Bool,
  both: fn(Feature) -> Bool,
) {
  require every feature in features { both(feature) == (first(feature) and second(feature)) }

  claim features.filter(first).filter(second) == features.filter(both)

  if features.size > 0 {
    filter_twice(features[..features.size - 1], first, second, both)
  }
}

// Each feature is in just one line: its item's, an agreement's or one of its own.
proof fn each_feature_is_measured_once(
  lines: [Line],
  quote: Quote,
  found: Records,
  agreements: [Agreement],
) {
  require is_excavation(lines, quote, found.features, agreements), none_compete(agreements)

  claim every feature in found.features { times_measured(lines, feature.number) == 1 } by {
    is_measured_once(lines, quote, found, agreements, feature)
  }
}

proof fn is_measured_once(
  lines: [Line],
  quote: Quote,
  found: Records,
  agreements: [Agreement],
  feature: Feature,
) {
  require is_excavation(lines, quote, found.features, agreements), none_compete(agreements)
  require found.features.has(feature)

  claim times_measured(lines, feature.number) == 1

  unlisted = unlisted_in(quote, found.features)
  left_over = left_over_in(unlisted, agreements)
  first_agreed = quote.items.size
  first_left_over = first_agreed + for_work(agreements, :excavation).size
  prove lines
    == lines[..first_agreed] + lines[first_agreed..first_left_over] + lines[first_left_over..]
  items_measure_their_own(lines[..first_agreed], quote, found, feature)
  agreements_measure_their_own(
    lines[first_agreed..first_left_over],
    agreements,
    agreements.size,
    unlisted,
    feature.number,
  )
  left_over_measure_themselves(lines[first_left_over..], quote, left_over, feature.number)
  listed_once(
    found.features,
    each => each.number,
    each => not quote.items.any(item => falls_under(each, item)),
  )
  prove times_recorded(unlisted, feature.number)
    == unlisted.map(each => each.number).count_of(feature.number)
  taken_or_left_over(unlisted, agreements, feature.number)
}

spec fn times_recorded(features: [Feature], number: Name) -> Int {
  features.count(feature => feature.number == number)
}

spec fn taken_by_any(
  chosen: [Agreement],
  features: [Feature],
  agreements: [Agreement],
) -> [Feature] {
  features.filter(feature => chosen.any(agreement => takes(agreement, feature, agreements)))
}

proof fn taken_or_left_over(unlisted: [Feature], agreements: [Agreement], number: Name) {
  claim times_recorded(taken_by_any(agreements, unlisted, agreements), number)
      + times_recorded(left_over_in(unlisted, agreements), number)
    == times_recorded(unlisted, number)

  if unlisted.size > 0 {
    taken_or_left_over(unlisted[..unlisted.size - 1], agreements, number)
  }
}

// These are the lines of the quote's first items.
proof fn items_measure_their_own(lines: [Line], quote: Quote, found: Records, feature: Feature) {
  require found.features.has(feature), lines.size <= quote.items.size
  require every at, line in lines {
    is_item_line(line, quote.items[at], quote.band, found.features)
  }

  claim times_measured(lines, feature.number)
    == if quote.items[..lines.size].any(each => falls_under(feature, each)) { 1 } else { 0 }

  if lines.size > 0 {
    last = lines.size - 1
    item = quote.items[last]
    items_measure_their_own(lines[..last], quote, found, feature)
    listed_once(found.features, each => each.number, each => falls_under(each, item))
    prove lines[last].records.count_of(feature.number)
      == if falls_under(feature, item) { 1 } else { 0 }
    prove if falls_under(feature, item) {
      every at in 0..last { not falls_under(feature, quote.items[at]) }
    }
  }
}

// These are the lines of the first `count` agreements.
proof fn agreements_measure_their_own(
  lines: [Line],
  agreements: [Agreement],
  count: Int,
  unlisted: [Feature],
  number: Name,
) {
  require 0 <= count <= agreements.size, none_compete(agreements)
  require are_agreed_lines(lines, agreements[..count], unlisted, agreements)

  claim times_measured(lines, number)
    == times_recorded(taken_by_any(agreements[..count], unlisted, agreements), number)

  decreases count

  if count == 0 { return }
  (earlier, last) = (agreements[..count - 1], agreements[count - 1])
  one_more_agreement(agreements, count - 1, unlisted, number)
  if last.work == :excavation {
    prove for_work(agreements[..count], :excavation) == for_work(earlier, :excavation) + [last]
    agreements_measure_their_own(lines[..lines.size - 1], agreements, count - 1, unlisted, number)
    prove is_line_for(lines[lines.size - 1], last, taken(last, unlisted, agreements))
    prove lines[lines.size - 1].records.count_of(number)
      == times_recorded(taken(last, unlisted, agreements), number)
  } else {
    prove for_work(agreements[..count], :excavation) == for_work(earlier, :excavation)
    agreements_measure_their_own(lines, agreements, count - 1, unlisted, number)
    prove taken(last, unlisted, agreements).size == 0
  }
}

// An agreement takes none of the features that the earlier ones took.
proof fn one_more_agreement(agreements: [Agreement], at: Int, features: [Feature], number: Name) {
  require 0 <= at < agreements.size, none_compete(agreements)

  spec before = taken_by_any(agreements[..at], features, agreements)
  spec added = taken(agreements[at], features, agreements)
  spec after = taken_by_any(agreements[..at + 1], features, agreements)

  claim times_recorded(after, number)
    == times_recorded(before, number) + times_recorded(added, number)

  if features.size > 0 {
    one_more_agreement(agreements, at, features[..features.size - 1], number)
    last = features[features.size - 1]
    prove if takes(agreements[at], last, agreements) {
      every j in 0..at { not takes(agreements[j], last, agreements) }
    }
  }
}

proof fn left_over_measure_themselves(
  lines: [Line],
  quote: Quote,
  left_over: [Feature],
  number: Name,
) {
  require lines.size == left_over.size
  require every at, feature in left_over { is_left_over_line(lines[at], quote, feature) }

  claim times_measured(lines, number) == times_recorded(left_over, number)

  if lines.size > 0 {
    left_over_measure_themselves(
      lines[..lines.size - 1],
      quote,
      left_over[..lines.size - 1],
      number,
    )
  }
}

pub proof fn scaling_is_limited(
  lines: [Line],
  quote: Quote,
  features: [Feature],
  agreements: [Agreement],
) {
  require is_excavation(lines, quote, features, agreements)

  claim every line in lines { stays_near_its_source(line, quote.comparable.max_size_ratio) }

  prove every at, line in lines {
    stays_near_its_source(line, quote.comparable.max_size_ratio)
  } by {
    first = quote.items.size + for_work(agreements, :excavation).size
    if at >= first {
      scaling_of_one_is_limited(
        line,
        quote,
        left_over_in(unlisted_in(quote, features), agreements)[at - first],
      )
    }
  }
}

proof fn scaling_of_one_is_limited(line: Line, quote: Quote, feature: Feature) {
  require is_left_over_line(line, quote, feature)

  claim stays_near_its_source(line, quote.comparable.max_size_ratio)

  if line.price is :derived(price) and price.scale is some(soil) {
    limit = quote.comparable.max_size_ratio.units
    prove gap(soil.assumed.units, soil.found.units) <= limit
    scaled_by_at_most(price.labor.units, soil.found.units, soil.assumed.units, limit)
  }
}

proof fn scaled_by_at_most(labor: Int, found: Int, assumed: Int, limit: Int) {
  require labor >= 0, found >= 1, assumed >= 1, gap(assumed, found) <= limit

  claim rounded(labor * found, assumed) * 1000 <= labor * limit + 500

  prove found * 1000 <= limit * assumed
  prove labor * found * 1000 <= labor * limit * assumed
}

pub proof fn items_keep_their_lines(
  without: [Line],
  lines: [Line],
  quote: Quote,
  features: [Feature],
  agreements: [Agreement],
) {
  require is_excavation(without, quote, features, []),
    is_excavation(lines, quote, features, agreements)

  claim every at in 0..quote.items.size { is_same_line(without[at], lines[at]) } by {
    if without[at].price is :quoted(a) and lines[at].price is :quoted(b) {
      terms_decide_the_price(a, b, a.terms, lines[at].quantity)
    }
  }
}

pub proof fn a_sum_has_its_line(
  lines: [Line],
  quote: Quote,
  found: Records,
  agreements: [Agreement],
  agreement: Agreement,
  feature: Feature,
) {
  require is_excavation(lines, quote, found.features, agreements), applies(agreement, quote, found)
  require agreements.has(agreement), agreement.work == :excavation, agreement.unit == :sum
  require found.features.has(feature), agreement.covers.key == feature.number.key

  claim any line in lines {
    line.records.has(feature.number)
      and line.price is :agreed(price)
      and price.amount == agreement.price
  }

  unlisted = unlisted_in(quote, found.features)
  for_excavation = for_work(agreements, :excavation)
  prove every other in found.features {
    if other.number.key == feature.number.key { other == feature }
  }

  prove unlisted.has(feature)
  prove taken(agreement, unlisted, agreements).has(feature)
  prove for_excavation.has(agreement)
  if for_excavation.find(agreement) is some(at) {
    line = lines[quote.items.size + at]
    prove is_line_for(line, agreement, taken(agreement, unlisted, agreements))
    prove line.records.has(feature.number)
    prove line.price is :agreed(price) and price.amount == agreement.price
  }
}

pub proof fn other_features_keep_their_lines(
  without: [Line],
  lines: [Line],
  quote: Quote,
  found: Records,
  agreements: [Agreement],
  feature: Feature,
) {
  require is_excavation(without, quote, found.features, []),
    is_excavation(lines, quote, found.features, agreements)
  require found.features.has(feature), every item in quote.items { not falls_under(feature, item) }
  require not is_named(feature.number, :excavation, agreements),
    not is_named(feature.kind, :excavation, agreements)

  claim every a in without {
    every b in lines {
      if a.records.has(feature.number) and b.records.has(feature.number) { is_same_line(a, b) }
    }
  }

  prove every at, line in without {
    if line.records.has(feature.number) { is_left_over_line(line, quote, feature) }
  } by {
    is_in_its_own_line(without, at, quote, found, [], feature)
  }

  prove every at, line in lines {
    if line.records.has(feature.number) { is_left_over_line(line, quote, feature) }
  } by {
    is_in_its_own_line(lines, at, quote, found, agreements, feature)
  }

  prove every a in without {
    every b in lines {
      if is_left_over_line(a, quote, feature) and is_left_over_line(b, quote, feature) {
        is_same_line(a, b)
      }
    }
  } by {
    the_quote_decides_the_line(a, b, quote, feature)
  }
}

proof fn is_in_its_own_line(
  lines: [Line],
  at: Int,
  quote: Quote,
  found: Records,
  agreements: [Agreement],
  feature: Feature,
) {
  require is_excavation(lines, quote, found.features, agreements), 0 <= at < lines.size
  require found.features.has(feature), every item in quote.items { not falls_under(feature, item) }
  require not is_named(feature.number, :excavation, agreements),
    not is_named(feature.kind, :excavation, agreements)

  claim if lines[at].records.has(feature.number) { is_left_over_line(lines[at], quote, feature) }

  prove every other in found.features {
    if other.number == feature.number { other == feature }
  }

  unlisted = unlisted_in(quote, found.features)
  for_excavation = for_work(agreements, :excavation)
  if at < quote.items.size {
    prove not lines[at].records.has(feature.number)
  } else if at < quote.items.size + for_excavation.size {
    agreement = for_excavation[at - quote.items.size]
    prove is_line_for(lines[at], agreement, taken(agreement, unlisted, agreements))
    prove not takes(agreement, feature, agreements)
    prove not lines[at].records.has(feature.number)
  } else {
    other = left_over_in(unlisted, agreements)[at - quote.items.size - for_excavation.size]
    prove is_left_over_line(lines[at], quote, other) and found.features.has(other)
  }
}

proof fn the_quote_decides_the_line(a: Line, b: Line, quote: Quote, feature: Feature) {
  claim if is_left_over_line(a, quote, feature) and is_left_over_line(b, quote, feature) {
    is_same_line(a, b)
  }

  just_one_is_closest(likenesses(quote, feature), quote.comparable.max_size_ratio)
}

// The registers differ only in kinds, and the same features have one of the item's names in both.
pub spec fn are_renamed_features(one: [Feature], other: [Feature], item: Item) -> Bool {
  one.size == other.size and every at, feature in one {
    Feature { ..feature, kind: other[at].kind } == other[at]
      and is_one_of(feature.kind, names_of(item)) == is_one_of(other[at].kind, names_of(item))
  }
}

pub proof fn renamed_features_measure_the_same(one: [Feature], other: [Feature], item: Item) {
  require are_renamed_features(one, other, item)

  spec a = one.filter(feature => falls_under(feature, item))
  spec b = other.filter(feature => falls_under(feature, item))

  claim a.map(feature => feature.number) == b.map(feature => feature.number)
  claim a.sum(feature => thousandths(item.measured_by, feature))
    == b.sum(feature => thousandths(item.measured_by, feature))

  if one.size > 0 {
    renamed_features_measure_the_same(one[..one.size - 1], other[..other.size - 1], item)
  }
}
