// Measures and prices the cleaning, reporting and storage that the finds need. A lot is all the
// bags of one unlisted material, and it's left over if no agreement for the treatment names it.

part specs/finds, proofs/finds

import ./agreements { Agreement, Agreements, applies, for_work, is_agreed_line, is_named }
import ./amounts { Quantity, TooLarge, Unit }
import ./capacity {
  bags_fit, bulk, bulk_of, chosen_bags_fit, cost_is_at_most, material_fits, need_is_at_most,
  one_more_material, most_per_line, most_per_section, price_fits, prices_fit, quote_fits,
  most_boxes_per_kg, most_for_quoted_lines, most_per_thousandth, terms_fit,
}
import ./comparables {
  Candidate, Kinship, Likeness, choose, gap, is_closest, just_one_is_closest, kinship_of, likeness,
  why_unpriced,
}
import ./lines {
  Line, Price, derive, is_derived, is_quoted_line, is_same_line, larger_amount, reprice,
  terms_decide_the_price, times_measured,
}
import ./materials { Assemblage, Material, Treatment, is_called, need, rate_for, whole }
import ./names { Name, listed_once }
import ./quotes { Quote }
import ./rates { Band, Terms }
import ./records { Bag, Records }

// Returns one treatment's line for each material of the quote, then for each of its agreements, and
// then for each lot that's left over.
internal fn finds_lines(
  quote: Quote,
  found: Records,
  treatment: Treatment,
  agreed: Agreements,
) -> List<Line> {
  proved require every agreement in agreed.list { applies(agreement, quote, found) }

  spec fits = quote_fits(quote) and bags_fit(found.bags) and prices_fit(agreed.list)

  claim if fits { succeeds and result.sum(larger_amount) <= most_per_section }
  claim if succeeds {
    is_treatment(result, quote, found.bags, treatment, agreed.list)
  }

  claim if succeeds {
    every bag in found.bags { times_measured(result, bag.number) == 1 }
  }

  by_material = found.bags.group_by(bag => bag.material.key)
  material_lines(quote, found, treatment)
    + agreed_lines(agreed, found, by_material, treatment)
    + left_over_lines(quote, agreed, found, by_material, treatment)
}

fn material_lines(quote: Quote, found: Records, treatment: Treatment) -> List<Line> {
  spec fits = quote_fits(quote) and bags_fit(found.bags)

  claim if fits {
    succeeds and result.sum(larger_amount) <= most_for_quoted_lines
  }

  claim if succeeds {
    result.size == quote.materials.size and every at, material in quote.materials {
      is_material_line(result[at], material, quote.band, found.bags, treatment)
    }
  }

  claim if succeeds {
    every bag in found.bags {
      times_measured(result, bag.number) == if quote.lists_material(bag.material) { 1 } else { 0 }
    }
  }

  var lines = List<Line>()
  for at, material in quote.materials {
    invariant if fits { lines.sum(larger_amount) <= at * most_per_line }
    invariant lines.size == at and every i in 0..at {
      is_material_line(lines[i], quote.materials[i], quote.band, found.bags, treatment)
    }

    invariant every bag in found.bags {
      times_measured(lines, bag.number)
        == if quote.materials[..at].any(done => done.goes_by(bag.material)) { 1 } else { 0 }
    }

    lines.push(material_line(material, quote.band, found, treatment))
  }

  lines
}

fn agreed_lines(
  agreed: Agreements,
  found: Records,
  by_material: Map<Text, List<Bag>>,
  treatment: Treatment,
) -> List<Line> {
  proved require groups(by_material, found.bags)

  spec fits = bags_fit(found.bags) and prices_fit(agreed.list) and every agreement in agreed.list {
    if agreement.work != :excavation and agreement.unit == :sum {
      any bag in found.bags { bag.material.key == agreement.covers.key }
    }
  }

  claim if fits {
    succeeds and result.sum(larger_amount) <= most_per_thousandth * found.bags.sum(bulk)
  }

  claim if succeeds {
    for_treatment = for_work(agreed.list, treatment.work)
    result.size == for_treatment.size and every at, agreement in for_treatment {
      is_line_for(result[at], agreement, holding(found.bags, agreement.covers))
    }
  }

  claim if succeeds {
    every bag in found.bags {
      times_measured(result, bag.number)
        == if is_named(bag.material, treatment.work, agreed.list) { 1 } else { 0 }
    }
  }

  var lines = List<Line>()
  spec var keys_done: [Text] = []
  for at, agreement in agreed.list {
    invariant if fits {
      lines.sum(larger_amount) <= most_per_thousandth * bulk_of(found.bags, keys_done)
    }

    invariant every key in keys_done {
      any i in 0..at {
        agreed.list[i].work == treatment.work and agreed.list[i].covers.key == key
      }
    }

    invariant lines.size == for_work(agreed.list[..at], treatment.work).size
    invariant every i, done in for_work(agreed.list[..at], treatment.work) {
      is_line_for(lines[i], done, holding(found.bags, done.covers))
    }

    invariant every bag in found.bags {
      times_measured(lines, bag.number)
        == if is_named(bag.material, treatment.work, agreed.list[..at]) { 1 } else { 0 }
    }

    if agreement.work != treatment.work { continue }
    key = agreement.covers.key
    covered: [Bag] = by_material.get(key) else []
    prove covered == holding(found.bags, agreement.covers)
    prove not is_named(agreement.covers, treatment.work, agreed.list[..at])
    proof listed_once(found.bags, bag => bag.number, bag => bag.material.key == key)
    proof one_more_material(found.bags, keys_done, key)
    spec keys_done = keys_done + [key]
    proof chosen_bags_fit(found.bags, bag => bag.material.key == key)
    prove if fits and agreement.unit == :sum { covered.size > 0 }
    lines.push(agreed_line(agreement, covered))
  }

  lines
}

fn left_over_lines(
  quote: Quote,
  agreed: Agreements,
  found: Records,
  by_material: Map<Text, List<Bag>>,
  treatment: Treatment,
) -> List<Line> {
  proved require groups(by_material, found.bags)

  spec fits = quote_fits(quote) and bags_fit(found.bags)

  claim if fits {
    succeeds and result.sum(larger_amount) <= most_per_thousandth * found.bags.sum(bulk)
  }

  claim if succeeds {
    every line in result {
      is_for_a_left_over_lot(line, quote, found.bags, treatment, agreed.list)
    }
  }

  claim if succeeds {
    every bag in found.bags {
      times_measured(result, bag.number)
        == if is_left_over(bag, quote, treatment, agreed.list) { 1 } else { 0 }
    }
  }

  var lines = List<Line>()
  spec var keys_done: [Text] = []
  for key, lot in by_material {
    invariant if fits {
      lines.sum(larger_amount) <= most_per_thousandth * bulk_of(found.bags, keys_done)
    }

    invariant every done in keys_done { not _rest.has(done) }

    invariant every line in lines {
      is_for_a_left_over_lot(line, quote, found.bags, treatment, agreed.list)
    }

    invariant every bag in found.bags {
      times_measured(lines, bag.number)
        == if is_left_over(bag, quote, treatment, agreed.list) and not _rest.has(bag.material.key) {
          1
        } else {
          0
        }
    }

    proof listed_once(found.bags, bag => bag.number, bag => bag.material.key == key)
    prove lot == holding(found.bags, lot[0].material)
    proof one_more_material(found.bags, keys_done, key)
    spec keys_done = keys_done + [key]
    proof chosen_bags_fit(found.bags, bag => bag.material.key == key)
    if not quote.lists_material(lot[0].material)
        and not agreed.has(:material(treatment.work, key)) {
      lines.push(left_over_line(quote, lot, treatment))
    }
  }

  lines
}

fn material_line(material: Material, band: Band, found: Records, treatment: Treatment) -> Line {
  claim if material_fits(material) and bags_fit(found.bags) {
    succeeds and larger_amount(result) <= most_per_line
  }

  claim if succeeds {
    is_material_line(result, material, band, found.bags, treatment)
  }

  claim if succeeds {
    every bag in found.bags {
      result.records.count_of(bag.number) == if material.goes_by(bag.material) { 1 } else { 0 }
    }
  }

  proof listed_once(found.bags, bag => bag.number, bag => material.goes_by(bag.material))
  covered = found.bags.filter(bag => material.goes_by(bag.material))
  proof chosen_bags_fit(found.bags, bag => material.goes_by(bag.material))
  proof need_is_at_most(material, treatment, covered)
  quantity = material.measure(treatment, Assemblage.of(covered))
  terms = Terms {
    unit: treatment.unit,
    quantity: material.measure(treatment, material.assumed()),
    price: material.price(treatment),
    band,
  }

  prove if material_fits(material) { terms_fit(terms) }

  proof cost_is_at_most(terms.price.rate, quantity, most_per_thousandth)
  proof cost_is_at_most(terms.price.rate, terms.quantity, most_per_thousandth)
  Line {
    item: material.code,
    description: material.name.written,
    quantity,
    unit: treatment.unit,
    price: :quoted(reprice(terms, quantity)),
    records: covered.map(bag => bag.number),
  }
}

fn agreed_line(agreement: Agreement, bags: [Bag]) -> Line {
  require agreement.work != :excavation

  spec fits = price_fits(agreement) and bags_fit(bags) and (agreement.unit != :sum or bags.size > 0)

  claim if succeeds { is_line_for(result, agreement, bags) }
  claim if fits {
    succeeds and larger_amount(result) <= most_per_thousandth * bags.sum(bulk)
  }

  prove bags.sum(bulk) == 1000 * pieces_in(bags) + most_boxes_per_kg * grams_in(bags)
  prove pieces_in(bags) >= bags.size and grams_in(bags) >= 0

  quantity: Quantity = match agreement.unit {
    :sum => 1
    :each => whole(Assemblage.of(bags).pieces)
    :kg => Assemblage.of(bags).kg
    :box => Assemblage.of(bags).boxes(agreement.kg_per_box else never)
    :m | :m2 | :m3 => never
  }

  prove if fits { quantity.units <= bags.sum(bulk) }
  proof cost_is_at_most(agreement.price, quantity, most_per_thousandth)
  agreement.line(quantity, bags.map(bag => bag.number))
}

// Prices one lot. Its quantities already allow for the size of its
// pieces, so the labor rate isn't scaled.
fn left_over_line(quote: Quote, bags: [Bag], treatment: Treatment) -> Line {
  require bags.size > 0

  claim if succeeds { is_left_over_line(result, quote, bags, treatment) }
  claim if quote_fits(quote) and bags_fit(bags) {
    succeeds and larger_amount(result) <= most_per_thousandth * bags.sum(bulk)
  }

  finds = Assemblage.of(bags)
  candidates = quote.materials.map(material => {
    kinship = quote.comparable.kinship(material.name, bags[0].material, material.also)
    candidate(kinship, material, finds)
  })

  prove candidates.map(likeness)
    == likenesses(quote, bags[0].material, pieces_in(bags), grams_in(bags))
  match choose(candidates, quote.comparable.max_size_ratio) {
    :closest(at) => {
      material = quote.materials[at]
      quantity = material.measure(treatment, finds)
      proof need_is_at_most(material, treatment, bags)
      proof cost_is_at_most(rate_for(material, treatment).labor, quantity, most_per_thousandth)
      derived = derive(material.code, material.price(treatment).labor, none, quantity)
      lot_line(bags, quantity, treatment.unit, :derived(derived))
    }
    // With no item to say how much a box holds, storage is given by weight.
    :no_match(reason) => match treatment {
      :reporting => lot_line(bags, whole(finds.pieces), :each, :unpriced(reason))
      :cleaning | :storage => lot_line(bags, finds.kg, :kg, :unpriced(reason))
    }
  }
}

// Compares the mean weights of a piece. Each is multiplied by both counts, which keeps it exact.
fn candidate(kinship: Kinship, material: Material, finds: Assemblage) -> Candidate {
  require finds.pieces > 0, finds.kg > 0

  Candidate {
    kinship,
    assumed: material.kg.units.checked_mul(finds.pieces) else fail TooLarge {},
    found: finds.kg.units.checked_mul(material.pieces) else fail TooLarge {},
  }
}

fn lot_line(bags: [Bag], quantity: Quantity, unit: Unit, take price: Price) -> Line {
  require bags.size > 0

  Line {
    item: bags[0].material,
    description: bags.size.with_noun("bag", "bags"),
    quantity,
    unit,
    price,
    records: bags.map(bag => bag.number),
  }
}
