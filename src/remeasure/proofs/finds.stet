// The lemmas about the lines that finds.stet makes.

part of finds

// These are the lines of the quote's first materials.
proof fn materials_measure_their_own(
  lines: [Line],
  quote: Quote,
  found: Records,
  treatment: Treatment,
) {
  require lines.size <= quote.materials.size
  require every at, line in lines {
    is_material_line(line, quote.materials[at], quote.band, found.bags, treatment)
  }

  claim every bag in found.bags {
    times_measured(lines, bag.number)
      == if quote.materials[..lines.size].any(each => is_called(each, bag.material)) {
        1
      } else {
        0
      }
  }

  if lines.size == 0 { return }
  last = lines.size - 1
  material = quote.materials[last]
  materials_measure_their_own(lines[..last], quote, found, treatment)
  listed_once(found.bags, bag => bag.number, bag => is_called(material, bag.material))
  prove every bag in found.bags {
    lines[last].records.count_of(bag.number)
      == if is_called(material, bag.material) { 1 } else { 0 }
  }

  prove every bag in found.bags {
    if is_called(material, bag.material) {
      every at in 0..last { not is_called(quote.materials[at], bag.material) }
    }
  }
}

// These are the lines of the first `count` agreements.
proof fn agreements_measure_their_own(
  lines: [Line],
  agreements: [Agreement],
  count: Int,
  found: Records,
  treatment: Treatment,
) {
  require 0 <= count <= agreements.size, none_compete(agreements)
  require are_agreed_lines(lines, agreements[..count], found.bags, treatment)

  claim every bag in found.bags {
    times_measured(lines, bag.number)
      == if is_named(bag.material, treatment.work, agreements[..count]) { 1 } else { 0 }
  }

  decreases count

  if count == 0 { return }
  (earlier, last) = (agreements[..count - 1], agreements[count - 1])
  if last.work == treatment.work {
    prove for_work(agreements[..count], treatment.work)
      == for_work(earlier, treatment.work) + [last]
    agreements_measure_their_own(lines[..lines.size - 1], agreements, count - 1, found, treatment)
    prove is_line_for(lines[lines.size - 1], last, holding(found.bags, last.covers))
    prove not is_named(last.covers, treatment.work, earlier)
    listed_once(found.bags, bag => bag.number, bag => bag.material.key == last.covers.key)
  } else {
    prove for_work(agreements[..count], treatment.work) == for_work(earlier, treatment.work)
    agreements_measure_their_own(lines, agreements, count - 1, found, treatment)
  }
}

pub proof fn materials_keep_their_lines(
  without: [Line],
  lines: [Line],
  quote: Quote,
  bags: [Bag],
  treatment: Treatment,
  agreements: [Agreement],
) {
  require is_treatment(without, quote, bags, treatment, []),
    is_treatment(lines, quote, bags, treatment, agreements)

  claim every at in 0..quote.materials.size { is_same_line(without[at], lines[at]) } by {
    if without[at].price is :quoted(a) and lines[at].price is :quoted(b) {
      prove a.terms == b.terms
      terms_decide_the_price(a, b, a.terms, lines[at].quantity)
    }
  }
}

pub proof fn other_bags_keep_their_lines(
  without: [Line],
  lines: [Line],
  quote: Quote,
  found: Records,
  treatment: Treatment,
  agreements: [Agreement],
  bag: Bag,
) {
  require is_treatment(without, quote, found.bags, treatment, []),
    is_treatment(lines, quote, found.bags, treatment, agreements)
  require found.bags.has(bag), is_left_over(bag, quote, treatment, agreements)

  claim every a in without {
    every b in lines {
      if a.records.has(bag.number) and b.records.has(bag.number) { is_same_line(a, b) }
    }
  }

  lot = holding(found.bags, bag.material)
  prove every at, line in without {
    if line.records.has(bag.number) { is_left_over_line(line, quote, lot, treatment) }
  } by {
    is_in_its_own_line(without, at, quote, found, treatment, [], bag)
  }

  prove every at, line in lines {
    if line.records.has(bag.number) { is_left_over_line(line, quote, lot, treatment) }
  } by {
    is_in_its_own_line(lines, at, quote, found, treatment, agreements, bag)
  }

  prove every a in without {
    every b in lines {
      if is_left_over_line(a, quote, lot, treatment)
          and is_left_over_line(b, quote, lot, treatment) {
        is_same_line(a, b)
      }
    }
  } by {
    the_quote_decides_the_line(a, b, quote, lot, treatment)
  }
}

proof fn is_in_its_own_line(
  lines: [Line],
  at: Int,
  quote: Quote,
  found: Records,
  treatment: Treatment,
  agreements: [Agreement],
  bag: Bag,
) {
  require is_treatment(lines, quote, found.bags, treatment, agreements), 0 <= at < lines.size
  require found.bags.has(bag), is_left_over(bag, quote, treatment, agreements)

  claim if lines[at].records.has(bag.number) {
    is_left_over_line(lines[at], quote, holding(found.bags, bag.material), treatment)
  }

  if at < quote.materials.size {
    material = quote.materials[at]
    listed_once(found.bags, each => each.number, each => is_called(material, each.material))
    return
  }

  for_treatment = for_work(agreements, treatment.work)
  name = if at < quote.materials.size + for_treatment.size {
    for_treatment[at - quote.materials.size].covers
  } else {
    lines[at].item
  }

  prove lines[at].records == holding(found.bags, name).map(each => each.number)
  listed_once(found.bags, each => each.number, each => each.material.key == name.key)
  if lines[at].records.has(bag.number) {
    prove name.key == bag.material.key
    prove at >= quote.materials.size + for_treatment.size
    prove holding(found.bags, name) == holding(found.bags, bag.material)
  }
}

proof fn the_quote_decides_the_line(
  a: Line,
  b: Line,
  quote: Quote,
  bags: [Bag],
  treatment: Treatment,
) {
  claim if is_left_over_line(a, quote, bags, treatment)
      and is_left_over_line(b, quote, bags, treatment) {
    is_same_line(a, b)
  }

  if bags.first() is some(first) {
    just_one_is_closest(
      likenesses(quote, first.material, pieces_in(bags), grams_in(bags)),
      quote.comparable.max_size_ratio,
    )
  }
}

// The registers differ only in materials, and the same bags have one of this one's names in both.
pub spec fn are_renamed_bags(one: [Bag], other: [Bag], material: Material) -> Bool {
  one.size == other.size and every at, bag in one {
    Bag { ..bag, material: other[at].material } == other[at]
      and is_called(material, bag.material) == is_called(material, other[at].material)
  }
}

pub proof fn renamed_bags_measure_the_same(one: [Bag], other: [Bag], material: Material) {
  require are_renamed_bags(one, other, material)

  spec a = one.filter(bag => is_called(material, bag.material))
  spec b = other.filter(bag => is_called(material, bag.material))

  claim a.map(bag => bag.number) == b.map(bag => bag.number)
  claim pieces_in(a) == pieces_in(b) and grams_in(a) == grams_in(b)

  if one.size > 0 {
    renamed_bags_measure_the_same(one[..one.size - 1], other[..other.size - 1], material)
  }
}
