import ./amounts { Money }

// The fixed costs are 1,000.00 in all, and the band runs from 32 to 48.
const pits = Terms {
  unit: :each,
  quantity: 40,
  price: Rate { rate: 85, labor: 60, fixed: 25 },
  band: 20,
}

test "both edges of the band keep the quoted rate" {
  expect pits.charge(32) == Charge { variance: :within_band, amount: 2720, labor: 1920, fixed: 800 }
  expect pits.charge(48)
    == Charge { variance: :within_band, amount: 4080, labor: 2880, fixed: 1200 }
}

test "an overrun recovers the fixed costs once" {
  expect pits.charge(49) == Charge { variance: :overrun, amount: 3940, labor: 2940, fixed: 1000 }
  expect pits.charge(51) == Charge { variance: :overrun, amount: 4060, labor: 3060, fixed: 1000 }
  expect pits.charge(52) == Charge { variance: :overrun, amount: 4120, labor: 3120, fixed: 1000 }
  expect pits.charge(80) == Charge { variance: :overrun, amount: 5800, labor: 4800, fixed: 1000 }
}

test "just below the band, the amount stays at the price of its edge" {
  expect pits.charge(31) == Charge { variance: :underrun, amount: 2720, labor: 1860, fixed: 860 }
}

test "the widest band keeps the quoted rate to its top, and past that the fixed costs count once" {
  wide = Terms { ..pits, band: 100 }
  charges = [80, 81, 96, 97].map(count => wide.charge(Measure(count)))
  expect charges.map(charge => charge.amount) == [6800, 5860, 6760, 6820]
  expect charges.map(charge => charge.fixed) == [2000, 1000, 1000, 1000]
}

test "an underrun still recovers the fixed costs" {
  expect pits.charge(10) == Charge { variance: :underrun, amount: 1600, labor: 600, fixed: 1000 }
  expect pits.charge(0) == Charge { variance: :underrun, amount: 1000, labor: 0, fixed: 1000 }
}

test "labor and fixed costs are each rounded, which can add a penny to an overrun" {
  thread = Terms {
    unit: :m,
    quantity: 0.5,
    price: Rate { rate: 0.02, labor: 0.01, fixed: 0.01 },
    band: 0,
  }

  expect thread.charge(0.5).amount == 0.01
  expect thread.charge(0.501).amount == 0.02
}

test "the band holds whole pits, but any length of ditch" {
  expect Terms { ..pits, quantity: 7 }.leeway() == 1
  ditch = Terms { ..pits, unit: :m, quantity: 7 }
  expect ditch.variance(8.4) == :within_band
  expect ditch.variance(8.401) == :overrun
  expect ditch.variance(5.6) == :within_band
  expect ditch.variance(5.599) == :underrun
}

test "with no band, only the quoted quantity keeps its rate" {
  exact = Terms { ..pits, band: 0 }
  expect exact.charge(39).amount == 3340
  expect exact.charge(40).amount == 3400
  expect exact.charge(41).amount == 3460
}

test "an amount that doesn't fit is refused" {
  most = Money.units(Int.max_value())
  dear = Terms { ..pits, price: Rate { rate: most, labor: most, fixed: 0 } }
  expect dear.charge(2) fails TooLarge {}
}
