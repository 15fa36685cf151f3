// Measures and prices the cleaning, reporting and storage that the finds need.

import ./amounts { Quantity, Unit }
import ./comparables { Reason }
import ./lines { Line, Price, reprice }
import ./materials { Assemblage, Material, Treatment, whole }
import ./quotes { Quote }
import ./rates { Band, Terms }
import ./records { Bag }

// Returns one treatment's line for each material of the quote, and then for each other material.
pub fn finds_lines(quote: Quote, bags: [Bag], treatment: Treatment) -> List<Line> {
  var lines = List<Line>()
  for material in quote.materials {
    lines.push(material_line(material, quote.band, bags, treatment))
  }

  unlisted = bags.filter(bag => not quote.lists_material(bag.material))
  for _, group in unlisted.group_by(bag => bag.material.key) {
    lines.push(unpriced_line(group, treatment, :nothing_alike))
  }

  lines
}

fn material_line(material: Material, band: Band, bags: [Bag], treatment: Treatment) -> Line {
  covered = bags.filter(bag => bag.material.key == material.name.key)
  quantity = material.measure(treatment, Assemblage.of(covered))
  terms = Terms {
    unit: treatment.unit,
    quantity: material.measure(treatment, material.assumed()),
    price: material.price(treatment),
    band,
  }

  Line {
    work: treatment.work,
    item: material.code,
    description: material.name.written,
    quantity,
    unit: treatment.unit,
    price: :quoted(reprice(terms, quantity)),
    records: covered.map(bag => bag.number),
  }
}

// With no item to say how much a box holds, storage is given by weight.
fn unpriced_line(bags: [Bag], treatment: Treatment, reason: Reason) -> Line {
  finds = Assemblage.of(bags)
  match treatment {
    :reporting => group_line(bags, treatment, whole(finds.pieces), :each, :unpriced(reason))
    :cleaning | :storage => group_line(bags, treatment, finds.kg, :kg, :unpriced(reason))
  }
}

// The line for the bags of one unlisted material.
fn group_line(
  bags: [Bag],
  treatment: Treatment,
  quantity: Quantity,
  unit: Unit,
  take price: Price,
) -> Line {
  Line {
    work: treatment.work,
    item: bags[0].material,
    description: bags.size.with_noun("bag", "bags"),
    quantity,
    unit,
    price,
    records: bags.map(bag => bag.number),
  }
}
