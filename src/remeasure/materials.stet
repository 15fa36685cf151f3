// A material in the quote, such as pottery, and the work that its finds need.

pub module

import json { Json }
import ./amounts { Kilograms, Measure, Quantity, TooLarge, Unit }
import ./names { Name, Names, is_one_of, share_a_name }
import ./rates { Rate }
import ./records { Bag, Pieces }
import ./work { Work }

// Finds are cleaned by weight, reported on by the piece, and stored by the box.
pub table Treatment | unit: Unit | work: Work {
  cleaning          | :kg        | :cleaning
  reporting         | :each      | :reporting
  storage           | :box       | :storage
}

// `pieces` and `kg` are what the quote assumed.
pub data Material {
  code: Name,
  name: Name,
  also: List<Name> = [],  // Other names that its bags may be recorded under.
  pieces: Pieces,
  kg: Kilograms,
  kg_per_box: Kilograms,
  cleaning: Rate,
  reporting: Rate,
  storage: Rate,
}

pub Material is Json { name as "material" }

pub spec fn names_of(material: Material) -> Names {
  Names { own: material.name, also: material.also }
}

pub fn Material.names(self) -> Names { Names { own: @name, also: @also } }

pub spec fn is_called(material: Material, name: Name) -> Bool {
  is_one_of(name, names_of(material))
}

// No two of the materials share a name. One may repeat a name of its own.
pub spec fn are_named_apart(materials: [Material]) -> Bool {
  every i, later in materials {
    every earlier in materials[..i] { not share_a_name(names_of(later), names_of(earlier)) }
  }
}

pub fn Material.goes_by(self, name: Name) -> Bool {
  claim result == is_called(self, name)

  @names().has(name)
}

// Some finds of one material.
pub data Assemblage { pieces: Int where it >= 0, kg: Quantity }

pub fn Assemblage.of(bags: [Bag]) -> Assemblage fails TooLarge {
  claim fails == (max(bags.sum(bag => bag.pieces), bags.sum(bag => bag.kg.units)) > Int.max_value())
  claim if succeeds {
    result.pieces == bags.sum(bag => bag.pieces)
      and result.kg.units == bags.sum(bag => bag.kg.units)
  }

  var total = Assemblage { pieces: 0, kg: 0 }
  for at, bag in bags {
    invariant total.pieces == bags[..at].sum(done => done.pieces)
    invariant total.kg.units == bags[..at].sum(done => done.kg.units)

    total.pieces = total.pieces.checked_add(bag.pieces) else fail TooLarge {}
    total.kg = total.kg.checked_add(bag.kg) else fail TooLarge {}
  }

  total
}

// Part of a box counts as a whole one.
pub fn Assemblage.boxes(self, kg_per_box: Kilograms) -> Quantity fails TooLarge {
  whole(@kg.units.ceil_div(kg_per_box.units))
}

pub fn Material.assumed(self) -> Assemblage { Assemblage { pieces: @pieces, kg: @kg } }

pub spec fn rate_for(material: Material, treatment: Treatment) -> Rate {
  match treatment {
    :cleaning => material.cleaning
    :reporting => material.reporting
    :storage => material.storage
  }
}

// How much of a treatment some finds need, in thousandths of its unit.
pub spec fn need(material: Material, treatment: Treatment, pieces: Int, grams: Int) -> Int {
  match treatment {
    :cleaning => grams
    :reporting => pieces * 1000
    :storage => grams.ceil_div(material.kg_per_box.units) * 1000
  }
}

pub fn Material.price(self, treatment: Treatment) -> Rate {
  match treatment {
    :cleaning => @cleaning
    :reporting => @reporting
    :storage => @storage
  }
}

// How much of a treatment some finds need.
pub fn Material.measure(self, treatment: Treatment, finds: Assemblage) -> Quantity fails TooLarge {
  claim fails == (need(self, treatment, finds.pieces, finds.kg.units) > Int.max_value())
  claim if succeeds { treatment.unit.can_measure(result) }
  claim if succeeds {
    result.units == need(self, treatment, finds.pieces, finds.kg.units)
  }

  claim if succeeds and treatment == :cleaning { result == finds.kg }
  claim if succeeds and treatment == :reporting { result.units == finds.pieces * 1000 }

  // The boxes hold all of the finds, and one fewer wouldn't.
  claim if succeeds and treatment == :storage {
    boxes = result.units / 1000
    (boxes - 1) * @kg_per_box.units < finds.kg.units <= boxes * @kg_per_box.units
  }

  match treatment {
    :cleaning => finds.kg
    :reporting => whole(finds.pieces)
    :storage => finds.boxes(@kg_per_box)
  }
}

pub fn whole(count: Int) -> Quantity fails TooLarge {
  require count >= 0

  Measure.units(count.checked_mul(1000) else fail TooLarge {})
}
