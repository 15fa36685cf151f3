// What the lines of a treatment have to be. The claims in finds.stet are in these terms.

part of finds

// The lines are those of the quote's materials, then those of the agreements for this treatment,
// and then those of the lots that are left over.
pub spec fn is_treatment(
  lines: [Line],
  quote: Quote,
  bags: [Bag],
  treatment: Treatment,
  agreements: [Agreement],
) -> Bool {
  for_treatment = for_work(agreements, treatment.work)
  lines.size >= quote.materials.size + for_treatment.size and every at, line in lines {
    if at < quote.materials.size {
      is_material_line(line, quote.materials[at], quote.band, bags, treatment)
    } else if at < quote.materials.size + for_treatment.size {
      agreement = for_treatment[at - quote.materials.size]
      is_line_for(line, agreement, holding(bags, agreement.covers))
    } else {
      is_for_a_left_over_lot(line, quote, bags, treatment, agreements)
    }
  }
}

// The line is for a material that has no item, and no agreement for this treatment.
spec fn is_for_a_left_over_lot(
  line: Line,
  quote: Quote,
  bags: [Bag],
  treatment: Treatment,
  agreements: [Agreement],
) -> Bool {
  (every material in quote.materials { not is_called(material, line.item) })
    and not is_named(line.item, treatment.work, agreements)
    and is_left_over_line(line, quote, holding(bags, line.item), treatment)
}

// There's a line for each of these agreements that's for the treatment, in their order.
spec fn are_agreed_lines(
  lines: [Line],
  agreements: [Agreement],
  bags: [Bag],
  treatment: Treatment,
) -> Bool {
  for_treatment = for_work(agreements, treatment.work)
  lines.size == for_treatment.size and every at, agreement in for_treatment {
    is_line_for(lines[at], agreement, holding(bags, agreement.covers))
  }
}

// The line lists and measures just these bags, at the agreed price.
spec fn is_line_for(line: Line, agreement: Agreement, covered: [Bag]) -> Bool {
  measured = match (agreement.unit, agreement.kg_per_box) {
    (:sum, _) => 1000
    (:each, _) => 1000 * pieces_in(covered)
    (:kg, _) => grams_in(covered)
    (:box, some(size)) => 1000 * grams_in(covered).ceil_div(size.units)
    else => return false
  }

  is_agreed_line(line, agreement, covered.map(bag => bag.number), measured)
}

spec fn holding(bags: [Bag], material: Name) -> [Bag] {
  bags.filter(bag => bag.material.key == material.key)
}

spec fn pieces_in(bags: [Bag]) -> Int { bags.sum(bag => bag.pieces) }

spec fn grams_in(bags: [Bag]) -> Int { bags.sum(bag => bag.kg.units) }

// The line lists and measures just the material's bags, and has its quantity, price and band.
spec fn is_material_line(
  line: Line,
  material: Material,
  band: Band,
  bags: [Bag],
  treatment: Treatment,
) -> Bool {
  covered = bags.filter(bag => is_called(material, bag.material))
  :quoted(price) = line.price else return false
  terms = price.terms
  line.item == material.code
    and line.records == covered.map(bag => bag.number)
    and terms.unit == treatment.unit
    and terms.price == rate_for(material, treatment)
    and terms.band == band
    and terms.quantity.units == need(material, treatment, material.pieces, material.kg.units)
    and is_quoted_line(
      line,
      terms,
      need(material, treatment, pieces_in(covered), grams_in(covered)),
    )
}

// The bags are unpriced if no material is comparable, and otherwise priced from the closest.
spec fn is_left_over_line(line: Line, quote: Quote, bags: [Bag], treatment: Treatment) -> Bool {
  first = bags.first() else return false
  materials = likenesses(quote, first.material, pieces_in(bags), grams_in(bags))
  limit = quote.comparable.max_size_ratio
  is_priced_right = if why_unpriced(materials, limit) is some(reason) {
    line.price == :unpriced(reason)
      and if treatment == :reporting {
        line.unit == :each and line.quantity.units == pieces_in(bags) * 1000
      } else {
        line.unit == :kg and line.quantity.units == grams_in(bags)
      }
  } else {
    any at, material in quote.materials {
      is_closest(materials, at, limit) and is_derived_line(line, material, bags, treatment)
    }
  }

  line.item == first.material and line.records == bags.map(bag => bag.number) and is_priced_right
}

// Each material is compared with the finds by the mean weight of a piece.
spec fn likenesses(quote: Quote, name: Name, pieces: Int, grams: Int) -> [Likeness] {
  quote.materials.map(material => Likeness {
    kinship: kinship_of(quote.comparable, names_of(material), name),
    gap: gap(material.kg.units * pieces, grams * material.pieces),
  })
}

spec fn is_derived_line(line: Line, material: Material, bags: [Bag], treatment: Treatment) -> Bool {
  line.unit == treatment.unit
    and line.quantity.units == need(material, treatment, pieces_in(bags), grams_in(bags))
    and line.price is :derived(price)
    and price.scale is none
    and is_derived(price, material.code, rate_for(material, treatment).labor, line.quantity)
}

spec fn is_left_over(
  bag: Bag,
  quote: Quote,
  treatment: Treatment,
  agreements: [Agreement],
) -> Bool {
  not quote.lists_material(bag.material) and not is_named(bag.material, treatment.work, agreements)
}

spec fn groups(by_material: Map<Text, List<Bag>>, bags: [Bag]) -> Bool {
  (every bag in bags { by_material.has(bag.material.key) }) and every key, lot in by_material {
    lot.size > 0 and lot == bags.filter(bag => bag.material.key == key)
  }
}
