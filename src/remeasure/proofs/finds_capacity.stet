// Why a treatment of finds that are within capacity.stet's limits is never too large.

part of finds

// The most that a bag of an unlisted material can cost.
spec fn most_for(bag: Bag) -> Int { most_per_thousandth * bulk(bag) }

proof fn each_material_fits(quote: Quote, bags: [Bag], treatment: Treatment) {
  claim if quote_fits(quote) and bags_fit(bags) {
    every material in quote.materials {
      not (material_line(material, quote.band, bags, treatment) fails _)
    }
  }
}

// That goes for what was found and for what was quoted.
proof fn material_quantities_fit(material: Material, bags: [Bag], treatment: Treatment) {
  spec covered = bags.filter(bag => is_called(material, bag.material))

  claim if material_fits(material) and bags_fit(bags) {
    bags_fit(covered)
      and need(material, treatment, pieces_in(covered), grams_in(covered)) <= max_quantity.units
      and need(material, treatment, material.pieces, material.kg.units) <= max_quantity.units
  }

  chosen_bags_fit(bags, bag => is_called(material, bag.material))
  need_is_at_most(material, treatment, covered)
}

proof fn treatment_is_at_most(
  lines: [Line],
  quote: Quote,
  found: Records,
  treatment: Treatment,
  agreements: [Agreement],
) {
  require is_treatment(lines, quote, found.bags, treatment, agreements)
  require every agreement in agreements { applies(agreement, quote, found) }
  require every bag in found.bags { times_measured(lines, bag.number) == 1 }

  spec fits = quote_fits(quote) and bags_fit(found.bags) and prices_fit(agreements)

  claim if fits { lines.sum(larger_amount) <= most_per_section }

  if not fits { return }
  quoted = quote.materials.size
  for_treatment = for_work(agreements, treatment.work)
  prove every at, line in lines {
    larger_amount(line)
      <= if at < quoted {
        most_per_line
      } else {
        share_of(line, found.bags, bag => bag.number, most_for)
      }
  } by {
    if at < quoted {
      material_line_is_at_most(line, quote.materials[at], quote.band, found.bags, treatment)
    } else if at < quoted + for_treatment.size {
      agreement = for_treatment[at - quoted]
      prove applies(agreement, quote, found) and agreement.work != :excavation
      agreed_line_is_at_most(line, agreement, holding(found.bags, agreement.covers))
      lot_is_its_share(line, found.bags, agreement.covers)
    } else {
      left_over_line_is_at_most(line, quote, holding(found.bags, line.item), treatment)
      lot_is_its_share(line, found.bags, line.item)
    }
  }

  section_is_at_most(lines, quoted, found.bags, bag => bag.number, most_for)
  prove found.bags.sum(most_for) == most_per_thousandth * found.bags.sum(bulk)
  prove found.bags.sum(bulk)
    == 1000 * pieces_in(found.bags) + most_boxes_per_kg * grams_in(found.bags)
}

proof fn material_line_is_at_most(
  line: Line,
  material: Material,
  band: Band,
  bags: [Bag],
  treatment: Treatment,
) {
  require is_material_line(line, material, band, bags, treatment),
    material_fits(material),
    bags_fit(bags)

  claim larger_amount(line) <= most_per_line

  material_quantities_fit(material, bags, treatment)
  if line.price is :quoted(price) { quoted_line_is_at_most(line, price.terms) }
}

proof fn agreed_line_is_at_most(line: Line, agreement: Agreement, lot: [Bag]) {
  require is_line_for(line, agreement, lot),
    price_fits(agreement),
    agreement.unit != :sum or lot.size > 0

  claim larger_amount(line) <= most_per_thousandth * lot.sum(bulk)

  prove lot.sum(bulk) == 1000 * pieces_in(lot) + most_boxes_per_kg * grams_in(lot)
  prove pieces_in(lot) >= lot.size and grams_in(lot) >= 0
  prove line.quantity.units <= lot.sum(bulk)

  cost_is_at_most(agreement.price, line.quantity, most_per_thousandth)
}

proof fn left_over_line_is_at_most(line: Line, quote: Quote, lot: [Bag], treatment: Treatment) {
  require is_left_over_line(line, quote, lot, treatment), quote_fits(quote)

  claim larger_amount(line) <= most_per_thousandth * lot.sum(bulk)

  prove every material in quote.materials {
    if is_derived_line(line, material, lot, treatment) {
      larger_amount(line) <= most_per_thousandth * lot.sum(bulk)
    }
  } by {
    need_is_at_most(material, treatment, lot)
    cost_is_at_most(rate_for(material, treatment).labor, line.quantity, most_per_thousandth)
  }
}

proof fn lot_is_its_share(line: Line, bags: [Bag], material: Name) {
  spec lot = holding(bags, material)

  require line.records == lot.map(bag => bag.number)

  claim most_per_thousandth * lot.sum(bulk) <= share_of(line, bags, bag => bag.number, most_for)

  prove lot.sum(most_for) == most_per_thousandth * lot.sum(bulk)
  share_is_at_least(
    line,
    bags,
    bag => bag.number,
    most_for,
    bag => bag.material.key == material.key,
  )
}
