// Exact money and quantities, and the one way in which they're multiplied.

pub module

import ./names { key_of }

// In the quote's currency. Only a change in price can be negative.
pub type Money = Decimal(2)
pub type Cost = Money where it >= 0

// Three places hold a millimeter or a gram.
pub type Measure = Decimal(3)
pub type Quantity = Measure where it >= 0
pub type Meters = Measure where it > 0
pub type Kilograms = Measure where it > 0

// Cubic meters, exact to the cubic millimeter.
pub type Cubic = Decimal(9)
pub type Volume = Cubic where it > 0

// `step` is the least that can be measured, in thousandths of the unit.
pub table Unit | step: Int {
  sum          | 1000
  each         | 1000
  box          | 1000
  m            | 1
  m2           | 1
  m3           | 1
  kg           | 1
}

pub Unit is Shown, FromText {
  misfit = "must be sum, each, m, m2, m3, kg or box"

  fn text(self) -> Text { @name }
  fn read(text: Str) -> Unit? { Unit.from_name(key_of(text)) }
}

// Tells whether a quantity can be measured in this unit, as half a pit can't.
pub fn Unit.can_measure(self, quantity: Quantity) -> Bool {
  claim result == (self is :m | :m2 | :m3 | :kg or quantity.units % 1000 == 0)

  quantity.units % @step == 0
}

// A quantity or an amount doesn't fit in 64 bits.
pub data TooLarge {}

TooLarge is Shown {
  fn text(self) -> LogLine { "a quantity or an amount is too large to work out" }
}

// The cost of a quantity at a rate, in pennies, with half a penny rounded up.
pub spec fn pennies(rate: Cost, quantity: Quantity) -> Int {
  (rate.units * quantity.units + 500) / 1000
}

pub fn cost_of(rate: Cost, quantity: Quantity) -> Cost fails TooLarge {
  claim fails == (pennies(rate, quantity) > Int.max_value())
  claim if succeeds { result.units == pennies(rate, quantity) }

  rate.mul(quantity, :half_up) else fail TooLarge {}
}

expect cost_of(85, 40) == 3400
expect cost_of(0.01, 0.5) == 0.01
expect cost_of(0.01, 0.499) == 0
expect cost_of(Money.units(Int.max_value()), 2) fails TooLarge {}
