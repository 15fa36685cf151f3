// Measures and prices the cleaning, reporting and storage that the finds need.

import ./amounts { Quantity, TooLarge, Unit }
import ./comparables { Candidate, Kinship, choose }
import ./lines { Line, Price, derive, reprice, times_measured }
import ./materials { Assemblage, Material, Treatment, whole }
import ./names { listed_once }
import ./quotes { Quote }
import ./rates { Band, Terms }
import ./records { Bag, Records }

// Returns one treatment's line for each material of the quote, and then for each other material.
pub fn finds_lines(quote: Quote, found: Records, treatment: Treatment) -> List<Line> {
  claim if succeeds {
    every bag in found.bags { times_measured(result, bag.number) == 1 }
  }

  var lines = List<Line>()
  for at, material in quote.materials {
    invariant every bag in found.bags {
      times_measured(lines, bag.number)
        == if quote.materials[..at].any(done => done.name.key == bag.material.key) { 1 } else { 0 }
    }

    lines.push(material_line(material, quote.band, found, treatment))
  }

  by_material = found.bags.group_by(bag => bag.material.key)
  for key, group in by_material {
    invariant every bag in found.bags {
      times_measured(lines, bag.number)
        == if quote.lists_material(bag.material) or not _rest.has(bag.material.key) { 1 } else { 0 }
    }

    proof listed_once(found.bags, bag => bag.number, bag => bag.material.key == key)
    if not quote.lists_material(group[0].material) {
      lines.push(unlisted_line(quote, group, treatment))
    }
  }

  lines
}

fn material_line(material: Material, band: Band, found: Records, treatment: Treatment) -> Line {
  claim if succeeds {
    every bag in found.bags {
      result.records.count_of(bag.number)
        == if bag.material.key == material.name.key { 1 } else { 0 }
    }
  }

  proof listed_once(found.bags, bag => bag.number, bag => bag.material.key == material.name.key)
  covered = found.bags.filter(bag => bag.material.key == material.name.key)
  quantity = material.measure(treatment, Assemblage.of(covered))
  terms = Terms {
    unit: treatment.unit,
    quantity: material.measure(treatment, material.assumed()),
    price: material.price(treatment),
    band,
  }

  Line {
    item: material.code,
    description: material.name.written,
    quantity,
    unit: treatment.unit,
    price: :quoted(reprice(terms, quantity)),
    records: covered.map(bag => bag.number),
  }
}

// Prices the bags of one unlisted material. Its quantities already allow for the size of its
// pieces, so the labor rate isn't scaled.
fn unlisted_line(quote: Quote, bags: [Bag], treatment: Treatment) -> Line {
  require bags.size > 0

  claim if succeeds { result.records == bags.map(bag => bag.number) }

  finds = Assemblage.of(bags)
  candidates = quote.materials.map(material => {
    candidate(quote.comparable.kinship(material.name, bags[0].material), material, finds)
  })

  match choose(candidates, quote.comparable.max_size_ratio) {
    :closest(at) => {
      material = quote.materials[at]
      quantity = material.measure(treatment, finds)
      derived = derive(material.code, material.price(treatment).labor, none, quantity)
      group_line(bags, quantity, treatment.unit, :derived(derived))
    }
    // With no item to say how much a box holds, storage is given by weight.
    :no_match(reason) => match treatment {
      :reporting => group_line(bags, whole(finds.pieces), :each, :unpriced(reason))
      :cleaning | :storage => group_line(bags, finds.kg, :kg, :unpriced(reason))
    }
  }
}

// Compares the mean weights of a piece. Each is multiplied by both counts, which keeps it exact.
fn candidate(kinship: Kinship, material: Material, finds: Assemblage) -> Candidate {
  require finds.pieces > 0, finds.kg > 0

  Candidate {
    kinship,
    assumed: material.kg.units.checked_mul(finds.pieces) else fail TooLarge {},
    found: finds.kg.units.checked_mul(material.pieces) else fail TooLarge {},
  }
}

// The line for the bags of one unlisted material.
fn group_line(bags: [Bag], quantity: Quantity, unit: Unit, take price: Price) -> Line {
  require bags.size > 0

  Line {
    item: bags[0].material,
    description: bags.size.with_noun("bag", "bags"),
    quantity,
    unit,
    price,
    records: bags.map(bag => bag.number),
  }
}
