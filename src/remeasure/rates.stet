// Reprices one quoted item for the quantity that was measured.

pub module

import json { Json }
import ./amounts { Cost, Measure, Quantity, TooLarge, Unit, cost_of, pennies }

// How far a quantity may be from the quoted one, either way, in percent.
pub type Band = Decimal(2) where 0 <= it <= 100

// A price per unit. `labor` is all that grows with the quantity, and `fixed` is one unit's share of
// the costs that don't, such as bringing plant to the site.
pub data Rate { rate: Cost, labor: Cost, fixed: Cost }
  where rate - labor == fixed, "must have a rate that equals labor plus fixed"

pub Rate is Json

// What the quote says for one item.
pub data Terms { unit: Unit, quantity: Quantity, price: Rate, band: Band }
  where unit.can_measure(quantity)

pub Terms is Json { band as "band_percent" }

pub type Variance = within_band | overrun | underrun

// What an item now costs, and how much of that is labor and how much is fixed costs.
pub data Charge { variance: Variance, amount: Cost, labor: Cost, fixed: Cost }

pub spec fn is_within_band(terms: Terms, measured: Quantity) -> Bool {
  difference = measured.units - terms.quantity.units
  max(difference, -difference) * 10_000 <= terms.quantity.units * terms.band.units
}

pub spec fn variance_of(terms: Terms, measured: Quantity) -> Variance {
  if is_within_band(terms, measured) { return :within_band }
  if measured > terms.quantity { :overrun } else { :underrun }
}

// The one step on which more may cost less: from within the band to above it.
pub spec fn rises_out_of_band(terms: Terms, less: Quantity, more: Quantity) -> Bool {
  variance_of(terms, less) == :within_band and variance_of(terms, more) == :overrun
}

// What a quantity costs, in pennies.
pub spec fn amount_due(terms: Terms, measured: Quantity) -> Int {
  at_cost = pennies(terms.price.labor, measured) + pennies(terms.price.fixed, terms.quantity)
  match variance_of(terms, measured) {
    :within_band => pennies(terms.price.rate, measured)
    :overrun => at_cost
    :underrun => min(at_cost, pennies(terms.price.rate, terms.quantity - terms.leeway()))
  }
}

pub spec fn is_charge_for(charge: Charge, terms: Terms, measured: Quantity) -> Bool {
  charge.variance == variance_of(terms, measured)
    and charge.amount.units == amount_due(terms, measured)
    and charge.labor.units == pennies(terms.price.labor, measured)
    and charge.fixed.units == charge.amount.units - charge.labor.units
}

// The greatest difference from the quoted quantity that can be measured and is within the band.
pub fn Terms.leeway(self) -> Quantity {
  claim result <= @quantity and @unit.can_measure(result)
  claim result.units * 10_000 <= @quantity.units * @band.units
  claim (result.units + @unit.step) * 10_000 > @quantity.units * @band.units

  share = @quantity.units.mul_div(@band.units, 10_000, :floor) else never
  Measure.units(share - share % @unit.step)
}

pub fn Terms.variance(self, measured: Quantity) -> Variance {
  require @unit.can_measure(measured)

  claim (result == :within_band) == is_within_band(self, measured)
  claim if result == :overrun { measured > @quantity }
  claim if result == :underrun { measured < @quantity }

  if measured - @quantity > @leeway() { return :overrun }
  if @quantity - measured > @leeway() { return :underrun }
  :within_band
}

// Beyond the band, an item costs its labor plus the quoted fixed costs, once. The price of the
// band's bottom limits an underrun, or one pit fewer could raise the bill.
pub fn Terms.charge(self, measured: Quantity) -> Charge fails TooLarge {
  require @unit.can_measure(measured)

  claim if succeeds { is_charge_for(result, self, measured) }

  claim if succeeds {
    result.labor.units == pennies(@price.labor, measured)
      and result.amount == result.labor + result.fixed
  }

  claim if succeeds and is_within_band(self, measured) {
    result.amount.units == pennies(@price.rate, measured)
  }

  // An overrun recovers the quoted fixed costs exactly.
  claim if succeeds and not is_within_band(self, measured) and measured > @quantity {
    result.fixed.units == pennies(@price.fixed, @quantity)
  }

  // An underrun recovers them too, unless that would cost more than the bottom of the band.
  claim if succeeds and not is_within_band(self, measured) and measured < @quantity {
    result.fixed.units == pennies(@price.fixed, @quantity)
      or result.amount.units == pennies(@price.rate, @quantity - @leeway())
  }

  // An underrun never costs more than was quoted, nor recovers more fixed costs.
  claim if succeeds and not is_within_band(self, measured) and measured < @quantity {
    result.amount.units <= pennies(@price.rate, @quantity)
      and result.fixed.units <= pennies(@price.fixed, @quantity)
  }

  // Renegotiating an overrun never raises the rate, apart from a penny of rounding.
  claim if succeeds and measured > @quantity {
    result.amount.units <= pennies(@price.rate, measured) + 1
  }

  // Nor does it leave the firm with less than was quoted, apart from that penny.
  claim if succeeds and measured > @quantity {
    result.amount.units >= pennies(@price.rate, @quantity) - 1
  }

  // Finding just what was quoted costs just what was quoted.
  claim if succeeds and measured == @quantity {
    result.amount.units == pennies(@price.rate, @quantity)
  }

  claim if fails {
    pennies(@price.rate, measured) + pennies(@price.rate, @quantity) > Int.max_value()
  }

  variance = @variance(measured)
  labor = cost_of(@price.labor, measured)
  amount = match variance {
    :within_band => cost_of(@price.rate, measured)
    :overrun => @with_fixed_costs(labor)
    :underrun => min(@with_fixed_costs(labor), cost_of(@price.rate, @quantity - @leeway()))
  }

  Charge { variance, amount, labor, fixed: amount - labor }
}

fn Terms.with_fixed_costs(self, labor: Cost) -> Cost {
  labor.checked_add(cost_of(@price.fixed, @quantity)) else fail TooLarge {}
}

pub proof fn more_never_costs_less(terms: Terms, less: Quantity, more: Quantity) {
  require terms.unit.can_measure(less), terms.unit.can_measure(more), less <= more
  require not rises_out_of_band(terms, less, more)

  claim if terms.charge(less) returns smaller and terms.charge(more) returns larger {
    smaller.amount <= larger.amount
  }
}

pub proof fn amount_due_never_falls(terms: Terms, a: Quantity, b: Quantity) {
  claim if terms.unit.can_measure(a) and terms.unit.can_measure(b) and a <= b {
    amount_due(terms, a) <= amount_due(terms, b) or rises_out_of_band(terms, a, b)
  }
}
