// The lemmas about capacity that the excavation and the finds build on.

part of capacity

pub proof fn one_feature_fits(unit: FeatureUnit, feature: Feature) {
  claim thousandths(unit, feature) <= extent(feature)
  claim if feature_fits(feature) {
    thousandths(unit, feature) <= max_quantity.units
      and cubic_mm_per_unit(unit, feature) <= max_length.units * max_width.units * max_depth.units
  }
}

pub proof fn all_features_fit(features: [Feature]) {
  claim 1000 * features.size <= features.sum(extent)
  claim every unit: FeatureUnit {
    features.sum(feature => thousandths(unit, feature)) <= features.sum(extent)
  }

  claim if features_fit(features) {
    features.sum(liters) <= most_m3_per_m2 * features.sum(extent)
  }

  prove every feature in features {
    if feature_fits(feature) { liters(feature) <= most_m3_per_m2 * extent(feature) }
  } by {
    soil_fits(feature)
  }
}

pub proof fn chosen_features_fit(features: [Feature], is_chosen: fn(Feature) -> Bool) {
  claim if features_fit(features) { features_fit(features.filter(is_chosen)) }

  prove features.filter(is_chosen).sum(extent) <= features.sum(extent)
}

proof fn soil_fits(feature: Feature) {
  claim if feature_fits(feature) { liters(feature) <= most_m3_per_m2 * extent(feature) }

  area = feature.length.units * feature.width.units
  prove if feature_fits(feature) { area * feature.depth.units <= area * max_depth.units }
}

pub proof fn chosen_bags_fit(bags: [Bag], is_chosen: fn(Bag) -> Bool) {
  claim if bags_fit(bags) { bags_fit(bags.filter(is_chosen)) }
}

pub proof fn need_is_at_most(material: Material, treatment: Treatment, bags: [Bag]) {
  spec needed =
    need(material, treatment, bags.sum(bag => bag.pieces), bags.sum(bag => bag.kg.units))

  claim if material_fits(material) { needed <= bags.sum(bulk) }
  claim if material_fits(material) and bags_fit(bags) { needed <= max_quantity.units }
}

// `most` is in pennies for a thousandth of a unit.
pub proof fn cost_is_at_most(rate: Cost, quantity: Quantity, most: Int) {
  claim if rate.units <= 1000 * most { pennies(rate, quantity) <= most * quantity.units }
}

pub proof fn quoted_line_is_at_most(line: Line, terms: Terms) {
  require is_quoted_line(line, terms, line.quantity.units),
    terms_fit(terms),
    line.quantity <= max_quantity

  claim larger_amount(line) <= most_per_line

  cost_is_at_most(terms.price.rate, line.quantity, most_per_thousandth)
  cost_is_at_most(terms.price.labor, line.quantity, most_per_thousandth)
  cost_is_at_most(terms.price.rate, terms.quantity, most_per_thousandth)
  cost_is_at_most(terms.price.fixed, terms.quantity, most_per_thousandth)
}

// The most that a line's own features or bags could cost.
pub spec fn share_of<Row: Exact>(
  line: Line,
  rows: [Row],
  number: fn(Row) -> Name,
  most: fn(Row) -> Int,
) -> Int {
  rows.filter(row => line.records.has(number(row))).sum(most)
}

pub proof fn share_is_at_least<Row: Exact>(
  line: Line,
  rows: [Row],
  number: fn(Row) -> Name,
  most: fn(Row) -> Int,
  is_chosen: fn(Row) -> Bool,
) {
  require every row in rows {
    most(row) >= 0 and if is_chosen(row) { line.records.has(number(row)) }
  }

  claim rows.filter(is_chosen).sum(most) <= share_of(line, rows, number, most)

  if rows.size > 0 {
    share_is_at_least(line, rows[..rows.size - 1], number, most, is_chosen)
  }
}

// The first `quoted` lines are bounded one by one. Each of the others costs no more than its own
// rows could, and since no row is in two lines, they can't cost more than all of the rows.
pub proof fn section_is_at_most<Row: Exact>(
  lines: [Line],
  quoted: Int,
  rows: [Row],
  number: fn(Row) -> Name,
  most: fn(Row) -> Int,
) {
  require 0 <= quoted <= lines.size
  require every row in rows { most(row) >= 0 and times_measured(lines, number(row)) == 1 }
  require every at, line in lines {
    larger_amount(line)
      <= if at < quoted { most_per_line } else { share_of(line, rows, number, most) }
  }

  claim lines.sum(larger_amount) <= quoted * most_per_line + rows.sum(most)

  prove lines == lines[..quoted] + lines[quoted..]

  quoted_lines_are_at_most(lines[..quoted])
  sum_le(lines[quoted..], larger_amount, line => share_of(line, rows, number, most))
  prove every row in rows { times_measured(lines[quoted..], number(row)) <= 1 }
  shares_add_up(lines[quoted..], rows, number, most)
}

proof fn quoted_lines_are_at_most(lines: [Line]) {
  require every line in lines { larger_amount(line) <= most_per_line }

  claim lines.sum(larger_amount) <= lines.size * most_per_line

  if lines.size > 0 { quoted_lines_are_at_most(lines[..lines.size - 1]) }
}

proof fn shares_add_up<Row: Exact>(
  lines: [Line],
  rows: [Row],
  number: fn(Row) -> Name,
  most: fn(Row) -> Int,
) {
  require every row in rows { most(row) >= 0 and times_measured(lines, number(row)) <= 1 }

  claim lines.sum(line => share_of(line, rows, number, most)) <= rows.sum(most)

  last = rows.last() else return
  earlier = rows[..rows.size - 1]
  shares_add_up(lines, earlier, number, most)
  counted_once(lines, number(last), most(last))
  prove every line in lines {
    share_of(line, rows, number, most)
      == share_of(line, earlier, number, most)
        + if line.records.has(number(last)) { most(last) } else { 0 }
  }

  prove lines.sum(line => share_of(line, rows, number, most))
    == lines.sum(line => share_of(line, earlier, number, most))
      + lines.sum(line => if line.records.has(number(last)) { most(last) } else { 0 })
}

proof fn counted_once(lines: [Line], number: Name, amount: Int) {
  require amount >= 0, times_measured(lines, number) <= 1

  claim lines.sum(line => if line.records.has(number) { amount } else { 0 })
    == if times_measured(lines, number) == 1 { amount } else { 0 }

  if lines.size > 0 { counted_once(lines[..lines.size - 1], number, amount) }
}
