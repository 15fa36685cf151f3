// A size of dig that's proved never to be refused as too large. Nothing enforces these limits, and
// a larger dig is still priced if its figures fit in 64 bits.

part proofs/capacity

import ./agreements { Agreement }
import ./amounts { Cost, Kilograms, Meters, Quantity, pennies }
import ./comparables { RatioLimit }
import ./items { FeatureUnit, Item, cubic_mm_per_unit, liters, thousandths }
import ./lines { Line, is_quoted_line, larger_amount, times_measured }
import ./materials { Material, Treatment, need }
import ./names { Name }
import ./quotes { Quote }
import ./rates { Terms }
import ./records { Bag, Feature, Records }

// The limits, which README.md gives.
const max_items = 1000  // A quote may have as many materials.
const max_rate: Cost = 1_000_000
pub const max_quantity: Quantity = 10_000_000
pub const max_size_ratio: RatioLimit = 100
const max_length: Meters = 10_000
const max_width: Meters = 1000
const max_depth: Meters = 100
const max_pieces = 10_000_000
const max_kg: Kilograms = 1_000_000
const min_kg_per_box: Kilograms = 0.1

// The bounds that follow from those limits. Quantities are in thousandths of a unit, and amounts in
// pennies.

// What a thousandth costs at the greatest rate.
pub const most_per_thousandth = max_rate.units / 1000

// A square meter of the deepest feature holds this many cubic meters.
pub const most_m3_per_m2 = max_depth.units / 1000

// A kilogram fills this many of the smallest boxes.
pub const most_boxes_per_kg = 1000 / min_kg_per_box.units

// What a thousandth of an unlisted feature's extent costs, if the greatest rate is agreed for each
// cubic meter of it, or is scaled up by the greatest ratio of sizes.
pub const most_per_extent = most_per_thousandth * max(most_m3_per_m2, max_size_ratio.units / 1000)

// A quoted line costs no more than its measured and its quoted quantities would together.
pub const most_per_line = 2 * most_per_thousandth * max_quantity.units

// A section has its quoted lines, and its unlisted work, which costs more for features than it can
// for finds. Four sections still fit in 64 bits, which hold about 9.2 x 10^18.
pub const most_per_section = max_items * most_per_line + most_per_extent * max_quantity.units

pub spec fn is_within_capacity(quote: Quote, found: Records, agreements: [Agreement]) -> Bool {
  quote_fits(quote)
    and features_fit(found.features)
    and bags_fit(found.bags)
    and prices_fit(agreements)
}

pub spec fn prices_fit(agreements: [Agreement]) -> Bool {
  every agreement in agreements { price_fits(agreement) }
}

pub spec fn price_fits(agreement: Agreement) -> Bool {
  agreement.price <= max_rate and if agreement.kg_per_box is some(kg) { kg >= min_kg_per_box }
}

pub spec fn quote_fits(quote: Quote) -> Bool {
  quote.items.size <= max_items
    and quote.materials.size <= max_items
    and quote.comparable.max_size_ratio <= max_size_ratio
    and (every item in quote.items { item_fits(item) })
    and every material in quote.materials { material_fits(material) }
}

pub spec fn item_fits(item: Item) -> Bool {
  item.price.rate <= max_rate and item.quantity <= max_quantity
}

pub spec fn terms_fit(terms: Terms) -> Bool {
  terms.price.rate <= max_rate and terms.quantity <= max_quantity
}

pub spec fn material_fits(material: Material) -> Bool {
  material.pieces <= max_pieces
    and material.kg <= max_kg
    and material.kg_per_box >= min_kg_per_box
    and material.cleaning.rate <= max_rate
    and material.reporting.rate <= max_rate
    and material.storage.rate <= max_rate
}

// Their number, their meters of length and their square meters add up to at most `max_quantity`.
pub spec fn features_fit(features: [Feature]) -> Bool {
  features.sum(extent) <= max_quantity.units and every feature in features { feature_fits(feature) }
}

pub spec fn feature_fits(feature: Feature) -> Bool {
  feature.length <= max_length and feature.width <= max_width and feature.depth <= max_depth
}

// A feature measures no more than this, in thousandths of any unit.
pub spec fn extent(feature: Feature) -> Int {
  claim result >= 0

  thousandths(:each, feature) + thousandths(:m, feature) + thousandths(:m2, feature)
}

pub spec fn bags_fit(bags: [Bag]) -> Bool {
  bags.sum(bag => bag.pieces) <= max_pieces and bags.sum(bag => bag.kg.units) <= max_kg.units
}

// A bag needs no more than this of any treatment, in thousandths, even in the smallest boxes.
pub spec fn bulk(bag: Bag) -> Int { 1000 * bag.pieces + most_boxes_per_kg * bag.kg.units }
