// One line of the revised account: what was measured, from which records, and how it's priced.

pub module

import ./amounts { Cost, Kilograms, Measure, Quantity, TooLarge, Unit, Volume, cost_of, pennies }
import ./comparables { RatioLimit, Reason }
import ./names { Name }
import ./rates { Charge, Terms, is_charge_for }

pub data Line {
  // The item's code in the quote or the agreement's reference. For other work, it's the feature's
  // number or the material.
  item: Name,
  description: Text,
  quantity: Quantity,
  unit: Unit,
  price: Price,
  // The numbers of the features or the bags that were measured.
  records: List<Name>,
}

// How many times these lines measure the feature or the bag with this number.
pub spec fn times_measured(lines: [Line], number: Name) -> Int {
  lines.sum(line => line.records.count_of(number))
}

// No claim is about a description, so this compares all the rest.
pub spec fn is_same_line(a: Line, b: Line) -> Bool {
  a.item == b.item
    and a.quantity == b.quantity
    and a.unit == b.unit
    and a.price == b.price
    and a.records == b.records
}

pub type Price = quoted(Repriced) | agreed(Agreed) | derived(Derived) | unpriced(Reason)

pub data Repriced {
  terms: Terms,
  quoted_amount: Cost,
  charge: Charge,
  // Beyond the band, this is the amount per unit, to the nearest penny, or none if nothing was
  // found.
  revised_rate: Cost?,
  // The bottom of the band, if an underrun is held at its price.
  held_at: Quantity?,
}

// The price in an agreement. It has no band and no fixed costs.
pub data Agreed { covers: Name, rate: Cost, kg_per_box: Kilograms?, amount: Cost }

// A price for unlisted work. It has no fixed costs, which the comparable item already recovers.
pub data Derived {
  // The comparable item's code, and its labor rate.
  from: Name,
  labor: Cost,
  scale: Scale?,
  rate: Cost,
  amount: Cost,
}

// The soil in one unit, by which a labor rate is scaled.
pub data Scale { found: Volume, assumed: Volume }

// Division to the nearest whole number, with a half rounded up.
pub spec fn rounded(top: Int, bottom: Int) -> Int {
  if bottom < 1 { 0 } else { (2 * top + bottom) / (2 * bottom) }
}

// Every figure of a quoted item's price is the one that these terms give for this quantity.
pub spec fn is_repriced(price: Repriced, terms: Terms, measured: Quantity) -> Bool {
  is_within = price.charge.variance == :within_band
  has_new_rate = if is_within {
    price.revised_rate == terms.price.rate
  } else if price.revised_rate is some(rate) {
    measured > 0 and rate.units == rounded(price.charge.amount.units * 1000, measured.units)
  } else {
    measured == 0
  }

  is_held = price.charge.variance == :underrun
    and price.charge.fixed.units != pennies(terms.price.fixed, terms.quantity)
  price.terms == terms
    and price.quoted_amount.units == pennies(terms.price.rate, terms.quantity)
    and is_charge_for(price.charge, terms, measured)
    and has_new_rate
    and if is_held {
      price.held_at == terms.quantity - terms.leeway()
    } else {
      price.held_at is none
    }
}

// A labor rate in pennies, times found / assumed if it has a scale.
pub spec fn scaled(labor: Cost, scale: Scale?) -> Int {
  soil = scale else return labor.units
  rounded(labor.units * soil.found.units, soil.assumed.units)
}

// The price is this item's labor rate, scaled if it has a scale, times the quantity.
pub spec fn is_derived(price: Derived, from: Name, labor: Cost, quantity: Quantity) -> Bool {
  price.from == from
    and price.labor == labor
    and price.rate.units == scaled(labor, price.scale)
    and price.amount.units == pennies(price.rate, quantity)
}

// The line measures this many thousandths of the terms' unit, and is priced by those terms.
pub spec fn is_quoted_line(line: Line, terms: Terms, thousandths: Int) -> Bool {
  line.unit == terms.unit
    and line.unit.can_measure(line.quantity)
    and line.quantity.units == thousandths
    and line.price is :quoted(price)
    and is_repriced(price, terms, line.quantity)
}

// A derived rate is at most the quote's ratio times the labor rate that it's from, to the penny.
pub spec fn stays_near_its_source(line: Line, limit: RatioLimit) -> Bool {
  if line.price is :derived(price) {
    price.rate.units * 1000 <= price.labor.units * limit.units + 500
  }
}

pub proof fn terms_decide_the_price(a: Repriced, b: Repriced, terms: Terms, measured: Quantity) {
  claim if is_repriced(a, terms, measured) and is_repriced(b, terms, measured) { a == b }
}

pub fn reprice(terms: Terms, measured: Quantity) -> Repriced fails TooLarge {
  require terms.unit.can_measure(measured)

  // Neither amount is more than the measured and the quoted quantities cost together.
  spec most = pennies(terms.price.rate, measured) + pennies(terms.price.rate, terms.quantity)

  claim if fails { most * 1000 > Int.max_value() }
  claim if succeeds {
    is_repriced(result, terms, measured) and result.charge.amount.units <= most
  }

  charge = terms.charge(measured)
  Repriced {
    terms,
    quoted_amount: cost_of(terms.price.rate, terms.quantity),
    charge,
    revised_rate: match charge.variance {
      :within_band => terms.price.rate
      :overrun | :underrun => per_unit(charge.amount, measured)
    },
    held_at: held_at(terms, charge),
  }
}

fn held_at(terms: Terms, charge: Charge) -> Quantity? {
  if charge.variance != :underrun { return none }
  if charge.fixed == cost_of(terms.price.fixed, terms.quantity) { return none }
  terms.quantity - terms.leeway()
}

pub fn derive(from: Name, labor: Cost, scale: Scale?, quantity: Quantity) -> Derived
    fails TooLarge {
  spec exact_rate = scaled(labor, scale)

  claim fails == (max(exact_rate, rounded(exact_rate * quantity.units, 1000)) > Int.max_value())
  claim if succeeds {
    result.scale == scale and is_derived(result, from, labor, quantity)
  }

  // A scaled rate is labor x found / assumed, to the nearest penny.
  claim if succeeds and scale is some(soil) {
    error = result.rate.units * soil.assumed.units - labor.units * soil.found.units
    -soil.assumed.units <= 2 * error <= soil.assumed.units
  }

  rate: Cost = if scale is some(soil) {
    labor.mul_div(soil.found.units, soil.assumed.units, :half_up) else fail TooLarge {}
  } else {
    labor
  }

  Derived { from, labor, scale, rate, amount: cost_of(rate, quantity) }
}

fn per_unit(amount: Cost, quantity: Quantity) -> Cost? {
  if quantity == 0 { return none }
  rate = amount.mul_div_decimal(Measure(1), quantity, :half_up) else fail TooLarge {}
  rate
}

// What the quote allowed for this line.
pub fn Line.quoted_amount(self) -> Cost {
  claim result == if @price is :quoted(repriced) { repriced.quoted_amount } else { 0 }

  match @price {
    :quoted(repriced) => repriced.quoted_amount
    :agreed(_) | :derived(_) | :unpriced(_) => 0
  }
}

// What this line now costs, or none if it's left for negotiation.
pub fn Line.amount(self) -> Cost? {
  claim (result is none) == (@price is :unpriced(_))
  claim if @price is :quoted(repriced) { result == repriced.charge.amount }
  claim if @price is :agreed(agreed) { result == agreed.amount }
  claim if @price is :derived(derived) { result == derived.amount }

  match @price {
    :quoted(repriced) => repriced.charge.amount
    :agreed(agreed) => agreed.amount
    :derived(derived) => derived.amount
    :unpriced(_) => none
  }
}

// The larger of what a line adds to the quoted total and to the revised one, in pennies.
pub spec fn larger_amount(line: Line) -> Int {
  max(line.quoted_amount().units, line.amount()?.units else 0)
}
