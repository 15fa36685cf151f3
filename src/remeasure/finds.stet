// Measures and prices the cleaning, reporting and storage that the finds need. A lot is all the
// bags of one unlisted material, and it's left over if no agreement for the treatment names it.

part specs/finds, proofs/finds, proofs/finds_capacity

import ./agreements {
  Agreement, Agreements, applies, for_work, is_agreed_line, is_named, none_compete,
}
import ./amounts { Quantity, TooLarge, Unit }
import ./capacity {
  bags_fit, bulk, chosen_bags_fit, cost_is_at_most, material_fits, max_quantity, most_boxes_per_kg,
  most_per_line, most_per_section, most_per_thousandth, need_is_at_most, price_fits, prices_fit,
  quote_fits, quoted_line_is_at_most, section_is_at_most, share_is_at_least, share_of,
}
import ./comparables {
  Candidate, Kinship, Likeness, choose, gap, is_closest, just_one_is_closest, kinship_of, likeness,
  why_unpriced,
}
import ./lines {
  Line, Price, derive, is_derived, is_quoted_line, is_same_line, larger_amount, reprice,
  terms_decide_the_price, times_measured,
}
import ./materials { Assemblage, Material, Treatment, is_called, names_of, need, rate_for, whole }
import ./names { Name, listed_once }
import ./quotes { Quote }
import ./rates { Band, Terms }
import ./records { Bag, Records }

// Returns one treatment's line for each material of the quote, then for each of its agreements, and
// then for each lot that's left over.
internal fn finds_lines(
  quote: Quote,
  found: Records,
  treatment: Treatment,
  agreed: Agreements,
) -> List<Line> {
  proved require every agreement in agreed.list { applies(agreement, quote, found) }

  spec fits = quote_fits(quote) and bags_fit(found.bags) and prices_fit(agreed.list)

  claim if succeeds {
    is_treatment(result, quote, found.bags, treatment, agreed.list)
  }

  claim if succeeds {
    every bag in found.bags { times_measured(result, bag.number) == 1 }
  }

  claim if fits { succeeds and result.sum(larger_amount) <= most_per_section }

  proof each_material_fits(quote, found.bags, treatment)

  by_material = found.bags.group_by(bag => bag.material.key)
  for_materials =
    quote.materials.map(material => material_line(material, quote.band, found.bags, treatment))
  for_agreements = agreed_lines(agreed, found, by_material, treatment)
  proof materials_measure_their_own(for_materials, quote, found, treatment)
  proof agreements_measure_their_own(
    for_agreements, agreed.list, agreed.list.size, found, treatment,
  )

  lines =
    for_materials + for_agreements + left_over_lines(quote, agreed, found, by_material, treatment)
  proof treatment_is_at_most(lines, quote, found, treatment, agreed.list)
  lines
}

fn material_line(material: Material, band: Band, bags: [Bag], treatment: Treatment) -> Line {
  claim if succeeds { is_material_line(result, material, band, bags, treatment) }
  claim if material_fits(material) and bags_fit(bags) { succeeds }

  proof material_quantities_fit(material, bags, treatment)

  covered = bags.filter(bag => material.goes_by(bag.material))
  quantity = material.measure(treatment, Assemblage.of(covered))
  terms = Terms {
    unit: treatment.unit,
    quantity: material.measure(treatment, material.assumed()),
    price: material.price(treatment),
    band,
  }

  proof cost_is_at_most(terms.price.rate, quantity, most_per_thousandth)
  proof cost_is_at_most(terms.price.rate, terms.quantity, most_per_thousandth)
  Line {
    item: material.code,
    description: material.name.written,
    quantity,
    unit: treatment.unit,
    price: :quoted(reprice(terms, quantity)),
    records: covered.map(bag => bag.number),
  }
}

fn agreed_lines(
  agreed: Agreements,
  found: Records,
  by_material: Map<Text, List<Bag>>,
  treatment: Treatment,
) -> List<Line> {
  proved require groups(by_material, found.bags)

  claim if succeeds { are_agreed_lines(result, agreed.list, found.bags, treatment) }
  claim if prices_fit(agreed.list) and bags_fit(found.bags) { succeeds }

  var lines = List<Line>()
  for at, agreement in agreed.list {
    invariant are_agreed_lines(lines, agreed.list[..at], found.bags, treatment)

    if agreement.work != treatment.work { continue }
    key = agreement.covers.key
    lot: [Bag] = by_material.get(key) else []
    prove lot == holding(found.bags, agreement.covers)
    proof chosen_bags_fit(found.bags, bag => bag.material.key == key)
    lines.push(agreed_line(agreement, lot))
  }

  lines
}

fn agreed_line(agreement: Agreement, lot: [Bag]) -> Line {
  require agreement.work != :excavation

  claim if succeeds { is_line_for(result, agreement, lot) }
  claim if price_fits(agreement) and bags_fit(lot) { succeeds }

  quantity: Quantity = match agreement.unit {
    :sum => 1
    :each => whole(Assemblage.of(lot).pieces)
    :kg => Assemblage.of(lot).kg
    :box => Assemblage.of(lot).boxes(agreement.kg_per_box else never)
    :m | :m2 | :m3 => never
  }

  prove if price_fits(agreement) and bags_fit(lot) { quantity <= max_quantity }
  proof cost_is_at_most(agreement.price, quantity, most_per_thousandth)
  agreement.line(quantity, lot.map(bag => bag.number))
}

fn left_over_lines(
  quote: Quote,
  agreed: Agreements,
  found: Records,
  by_material: Map<Text, List<Bag>>,
  treatment: Treatment,
) -> List<Line> {
  proved require groups(by_material, found.bags)

  claim if succeeds {
    every line in result {
      is_for_a_left_over_lot(line, quote, found.bags, treatment, agreed.list)
    }
  }

  claim if succeeds {
    every bag in found.bags {
      times_measured(result, bag.number)
        == if is_left_over(bag, quote, treatment, agreed.list) { 1 } else { 0 }
    }
  }

  claim if quote_fits(quote) and bags_fit(found.bags) { succeeds }

  var lines = List<Line>()
  for key, bags in by_material {
    invariant every line in lines {
      is_for_a_left_over_lot(line, quote, found.bags, treatment, agreed.list)
    }

    invariant every bag in found.bags {
      is_done = is_left_over(bag, quote, treatment, agreed.list) and not _rest.has(bag.material.key)
      times_measured(lines, bag.number) == if is_done { 1 } else { 0 }
    }

    proof listed_once(found.bags, bag => bag.number, bag => bag.material.key == key)
    proof chosen_bags_fit(found.bags, bag => bag.material.key == key)
    prove bags == holding(found.bags, bags[0].material)
    if not quote.lists_material(bags[0].material)
        and not agreed.has(:material(treatment.work, key)) {
      lines.push(left_over_line(quote, bags, treatment))
    }
  }

  lines
}

fn left_over_line(quote: Quote, lot: [Bag], treatment: Treatment) -> Line {
  require lot.size > 0

  claim if succeeds { is_left_over_line(result, quote, lot, treatment) }
  claim if quote_fits(quote) and bags_fit(lot) { succeeds }

  finds = Assemblage.of(lot)
  candidates = quote.materials.map(material => {
    kinship = quote.comparable.kinship(material.names(), lot[0].material)
    candidate(kinship, material, finds)
  })

  prove candidates.map(likeness)
    == likenesses(quote, lot[0].material, pieces_in(lot), grams_in(lot))
  match choose(candidates, quote.comparable.max_size_ratio) {
    // The lot's quantities already allow for the size of its pieces, so the labor isn't scaled.
    :closest(at) => {
      material = quote.materials[at]
      quantity = material.measure(treatment, finds)
      proof need_is_at_most(material, treatment, lot)
      proof cost_is_at_most(rate_for(material, treatment).labor, quantity, most_per_thousandth)
      derived = derive(material.code, material.price(treatment).labor, none, quantity)
      lot_line(lot, quantity, treatment.unit, :derived(derived))
    }
    // With no item to say how much a box holds, storage is given by weight.
    :no_match(reason) => match treatment {
      :reporting => lot_line(lot, whole(finds.pieces), :each, :unpriced(reason))
      :cleaning | :storage => lot_line(lot, finds.kg, :kg, :unpriced(reason))
    }
  }
}

// Compares the mean weights of a piece. Each is multiplied by both counts, which keeps it exact.
fn candidate(kinship: Kinship, material: Material, finds: Assemblage) -> Candidate {
  require finds.pieces > 0, finds.kg > 0

  Candidate {
    kinship,
    assumed: material.kg.units.checked_mul(finds.pieces) else fail TooLarge {},
    found: finds.kg.units.checked_mul(material.pieces) else fail TooLarge {},
  }
}

fn lot_line(lot: [Bag], quantity: Quantity, unit: Unit, take price: Price) -> Line {
  require lot.size > 0

  Line {
    item: lot[0].material,
    description: lot.size.with_noun("bag", "bags"),
    quantity,
    unit,
    price,
    records: lot.map(bag => bag.number),
  }
}
