// What the client and the firm can rely on in any account. `revise` claims what each line is. These
// laws say what must never happen to either side, in case that definition is itself mistaken.

import ./agreements { Agreement, is_named }
import ./amounts { pennies }
import ./excavation {
  a_sum_has_its_line, are_renamed_features, items_keep_their_lines, other_features_keep_their_lines,
  renamed_features_measure_the_same, scaling_is_limited,
}
import ./finds {
  are_renamed_bags, materials_keep_their_lines, other_bags_keep_their_lines,
  renamed_bags_measure_the_same,
}
import ./items { Item, falls_under }
import ./lines { Line, is_repriced, is_same_line, stays_near_its_source, terms_decide_the_price }
import ./materials { Treatment, is_called }
import ./names { Name, listed_once }
import ./quotes { Quote }
import ./rates { amount_due_never_falls, is_within_band, rises_out_of_band }
import ./records { Bag, Feature, Records }
import ./remeasure { Section, revise }

pub proof fn quoted_work_is_charged_fairly(quote: Quote, found: Records, agreed: [Agreement]) {
  claim if revise(quote, found, agreed) returns account {
    every section in account.sections {
      every line in section.lines { is_fair(line) }
    }
  }

  if revise(quote, found, agreed) returns account {
    prove every section in account.sections {
      every line in section.lines { is_fair(line) }
    } by {
      repriced_is_fair(line)
    }
  }
}

proof fn repriced_is_fair(line: Line) {
  claim if line.price is :quoted(price)
      and is_repriced(price, price.terms, line.quantity)
      and price.terms.unit.can_measure(line.quantity) {
    is_fair(line)
  }
}

spec fn is_fair(line: Line) -> Bool {
  opaque

  :quoted(price) = line.price else return true
  terms = price.terms
  amount = price.charge.amount.units
  labor = pennies(terms.price.labor, line.quantity)
  fixed_costs = pennies(terms.price.fixed, terms.quantity)
  if amount < labor { return false }
  if is_within_band(terms, line.quantity) {
    return price.revised_rate == terms.price.rate
      and amount == pennies(terms.price.rate, line.quantity)
  }

  if line.quantity < terms.quantity { return amount <= labor + fixed_costs }

  // An overrun pays for the quoted fixed costs just once, and its working says so.
  amount == labor + fixed_costs
    and price.charge.fixed.units == fixed_costs
    and price.held_at is none
}

// Whatever else differs between two digs, the one with more of an item doesn't pay less for it,
// unless it's above the band and the other is within it.
pub proof fn more_of_an_item_never_costs_less(
  quote: Quote,
  one: Records,
  other: Records,
  agreed: [Agreement],
  work: Size,
  at: Size,
) {
  require work < 4, at < if work == 0 { quote.items.size } else { quote.materials.size }

  claim if revise(quote, one, agreed) returns first
      and revise(quote, other, agreed) returns second {
    is_in_order(first.sections[work].lines[at], second.sections[work].lines[at])
  }

  if revise(quote, one, agreed) returns first and revise(quote, other, agreed) returns second {
    a = first.sections[work].lines[at]
    b = second.sections[work].lines[at]
    prove a.price is :quoted(x) and b.price is :quoted(y) and x.terms == y.terms
    if a.price is :quoted(price) { amount_due_never_falls(price.terms, a.quantity, b.quantity) }
  }
}

spec fn is_in_order(a: Line, b: Line) -> Bool {
  a.amount() is some(amount_a)
    and b.amount() is some(amount_b)
    and a.price is :quoted(price)
    and if a.quantity <= b.quantity and not rises_out_of_band(price.terms, a.quantity, b.quantity) {
      amount_a <= amount_b
    }
}

pub proof fn a_feature_is_listed_just_under_its_own_item(
  quote: Quote,
  found: Records,
  agreed: [Agreement],
) {
  claim if revise(quote, found, agreed) returns account {
    every at, item in quote.items {
      every feature in found.features {
        account.sections[0].lines[at].records.has(feature.number) == falls_under(feature, item)
      }
    }
  }

  prove every item in quote.items {
    every feature in found.features {
      found.features
          .filter(each => falls_under(each, item))
          .map(each => each.number)
          .has(feature.number)
        == falls_under(feature, item)
    }
  } by {
    listed_once(found.features, each => each.number, each => falls_under(each, item))
  }
}

// The firm never digs more soil at a quoted item's rate than the item's limit allows.
pub proof fn no_item_measures_a_feature_over_its_limit(
  quote: Quote,
  found: Records,
  agreed: [Agreement],
) {
  claim if revise(quote, found, agreed) returns account {
    every at, item in quote.items {
      every feature in found.features {
        if account.sections[0].lines[at].records.has(feature.number) { is_allowed(feature, item) }
      }
    }
  }

  a_feature_is_listed_just_under_its_own_item(quote, found, agreed)
  prove every item in quote.items {
    every feature in found.features {
      if falls_under(feature, item) { is_allowed(feature, item) }
    }
  } by {
    covered_is_allowed(feature, item)
  }
}

proof fn covered_is_allowed(feature: Feature, item: Item) {
  claim if falls_under(feature, item) { is_allowed(feature, item) }
}

// All of the feature's soil is at most the limit times its exact number of units.
spec fn is_allowed(feature: Feature, item: Item) -> Bool {
  opaque

  limit = item.m3_up_to else return true
  cubic_mm = feature.length.units * feature.width.units * feature.depth.units
  match item.measured_by {
    :each => cubic_mm <= limit.units
    :m => cubic_mm * 1000 <= limit.units * feature.length.units
    :m2 => cubic_mm * 1_000_000 <= limit.units * feature.length.units * feature.width.units
  }
}

pub proof fn a_derived_rate_stays_near_its_source(
  quote: Quote,
  found: Records,
  agreed: [Agreement],
) {
  claim if revise(quote, found, agreed) returns account {
    every section in account.sections {
      every line in section.lines { stays_near_its_source(line, quote.comparable.max_size_ratio) }
    }
  }

  if revise(quote, found, agreed) returns account {
    scaling_is_limited(account.sections[0].lines, quote, found.features, agreed)
  }
}

pub proof fn agreements_leave_quoted_items_alone(
  quote: Quote,
  found: Records,
  agreed: [Agreement],
) {
  claim if revise(quote, found) returns before and revise(quote, found, agreed) returns after {
    every at in 0..quote.items.size {
      is_same_line(before.sections[0].lines[at], after.sections[0].lines[at])
    }
  }

  if revise(quote, found) returns before and revise(quote, found, agreed) returns after {
    items_keep_their_lines(
      before.sections[0].lines,
      after.sections[0].lines,
      quote,
      found.features,
      agreed,
    )
  }
}

pub proof fn agreements_leave_quoted_materials_alone(
  quote: Quote,
  found: Records,
  agreed: [Agreement],
  treatment: Treatment,
) {
  spec work = Int(treatment.work)

  claim if revise(quote, found) returns before and revise(quote, found, agreed) returns after {
    every at in 0..quote.materials.size {
      is_same_line(before.sections[work].lines[at], after.sections[work].lines[at])
    }
  }

  if revise(quote, found) returns before and revise(quote, found, agreed) returns after {
    materials_keep_their_lines(
      before.sections[work].lines,
      after.sections[work].lines,
      quote,
      found.bags,
      treatment,
      agreed,
    )
  }
}

// A price that can only have been meant for one feature is billed for it, whatever its unit says.
pub proof fn a_price_for_one_feature_is_billed(
  quote: Quote,
  found: Records,
  agreed: [Agreement],
  agreement: Agreement,
  feature: Feature,
) {
  require agreed.has(agreement), agreement.work == :excavation
  require found.features.has(feature),
    agreement.covers.key == feature.number.key,
    every other in found.features { other.kind.key != agreement.covers.key }

  claim if revise(quote, found, agreed) returns account {
    any line in account.sections[0].lines {
      line.records.has(feature.number)
        and line.price is :agreed(price)
        and price.amount == agreement.price
    }
  }

  if revise(quote, found, agreed) returns account {
    prove agreement.unit == :sum
    a_sum_has_its_line(account.sections[0].lines, quote, found, agreed, agreement, feature)
  }
}

// The line that measures this feature or bag is the same in both.
spec fn is_unchanged(number: Name, before: Section, after: Section) -> Bool {
  every a in before.lines {
    every b in after.lines {
      if a.records.has(number) and b.records.has(number) { is_same_line(a, b) }
    }
  }
}

// No agreement lends its price to an unlisted feature that it doesn't name, or takes its price
// away.
pub proof fn agreements_leave_other_features_alone(
  quote: Quote,
  found: Records,
  agreed: [Agreement],
  feature: Feature,
) {
  require found.features.has(feature), every item in quote.items { not falls_under(feature, item) }
  require not is_named(feature.number, :excavation, agreed),
    not is_named(feature.kind, :excavation, agreed)

  claim if revise(quote, found) returns before and revise(quote, found, agreed) returns after {
    is_unchanged(feature.number, before.sections[0], after.sections[0])
  }

  if revise(quote, found) returns before and revise(quote, found, agreed) returns after {
    other_features_keep_their_lines(
      before.sections[0].lines,
      after.sections[0].lines,
      quote,
      found,
      agreed,
      feature,
    )
  }
}

// That goes for finds too, even if other work on the same material is agreed.
pub proof fn agreements_leave_other_finds_alone(
  quote: Quote,
  found: Records,
  agreed: [Agreement],
  treatment: Treatment,
  bag: Bag,
) {
  require found.bags.has(bag),
    (every material in quote.materials { not is_called(material, bag.material) }),
    not is_named(bag.material, treatment.work, agreed)

  spec work = Int(treatment.work)

  claim if revise(quote, found) returns before and revise(quote, found, agreed) returns after {
    is_unchanged(bag.number, before.sections[work], after.sections[work])
  }

  if revise(quote, found) returns before and revise(quote, found, agreed) returns after {
    other_bags_keep_their_lines(
      before.sections[work].lines,
      after.sections[work].lines,
      quote,
      found,
      treatment,
      agreed,
      bag,
    )
  }
}

// It makes no difference to an item's line which of its names the crew used.
pub proof fn an_item_is_the_same_by_any_name(
  quote: Quote,
  one: Records,
  other: Records,
  agreed: [Agreement],
  at: Size,
) {
  require at < quote.items.size, are_renamed_features(one.features, other.features, quote.items[at])

  claim if revise(quote, one, agreed) returns first
      and revise(quote, other, agreed) returns second {
    is_same_line(first.sections[0].lines[at], second.sections[0].lines[at])
  }

  if revise(quote, one, agreed) returns first and revise(quote, other, agreed) returns second {
    renamed_features_measure_the_same(one.features, other.features, quote.items[at])
    a = first.sections[0].lines[at]
    b = second.sections[0].lines[at]
    if a.price is :quoted(x) and b.price is :quoted(y) {
      terms_decide_the_price(x, y, x.terms, a.quantity)
    }
  }
}

// Nor to any of a material's three lines.
pub proof fn a_material_is_the_same_by_any_name(
  quote: Quote,
  one: Records,
  other: Records,
  agreed: [Agreement],
  treatment: Treatment,
  at: Size,
) {
  require at < quote.materials.size, are_renamed_bags(one.bags, other.bags, quote.materials[at])

  spec work = Int(treatment.work)

  claim if revise(quote, one, agreed) returns first
      and revise(quote, other, agreed) returns second {
    is_same_line(first.sections[work].lines[at], second.sections[work].lines[at])
  }

  if revise(quote, one, agreed) returns first and revise(quote, other, agreed) returns second {
    renamed_bags_measure_the_same(one.bags, other.bags, quote.materials[at])
    a = first.sections[work].lines[at]
    b = second.sections[work].lines[at]
    if a.price is :quoted(x) and b.price is :quoted(y) {
      terms_decide_the_price(x, y, x.terms, a.quantity)
    }
  }
}
