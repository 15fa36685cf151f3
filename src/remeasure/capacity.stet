// A size of dig that's proved never to be refused as too large. Nothing enforces these limits, and
// a larger dig is still priced if its figures fit in 64 bits.

import ./agreements { Agreement }
import ./amounts { Cost, Quantity, pennies }
import ./items { FeatureUnit, cubic_mm_per_unit, liters, thousandths }
import ./materials { Material, Treatment, need }
import ./quotes { Quote }
import ./records { Bag, Feature, Records }

pub spec fn is_within_capacity(quote: Quote, found: Records, agreements: [Agreement]) -> Bool {
  quote_fits(quote)
    and features_fit(found.features)
    and bags_fit(found.bags)
    and prices_fit(agreements)
}

pub spec fn prices_fit(agreements: [Agreement]) -> Bool {
  every agreement in agreements { price_fits(agreement) }
}

pub spec fn price_fits(agreement: Agreement) -> Bool {
  agreement.price <= 1_000_000 and if agreement.kg_per_box is some(kg) { kg >= 0.1 }
}

pub spec fn quote_fits(quote: Quote) -> Bool {
  quote.items.size <= 1000
    and quote.materials.size <= 1000
    and quote.comparable.max_size_ratio <= 100
    and (every item in quote.items { item.price.rate <= 1_000_000 and item.quantity <= 10_000_000 })
    and every material in quote.materials { material_fits(material) }
}

pub spec fn material_fits(material: Material) -> Bool {
  material.pieces <= 10_000_000
    and material.kg <= 1_000_000
    and material.kg_per_box >= 0.1
    and material.cleaning.rate <= 1_000_000
    and material.reporting.rate <= 1_000_000
    and material.storage.rate <= 1_000_000
}

// Their number, their meters of length and their square meters add up to at most ten million.
pub spec fn features_fit(features: [Feature]) -> Bool {
  features.sum(extent) <= 10_000_000 * 1000 and every feature in features { feature_fits(feature) }
}

pub spec fn feature_fits(feature: Feature) -> Bool {
  feature.length <= 10_000 and feature.width <= 1000 and feature.depth <= 100
}

// A feature measures no more than this, in thousandths of any unit.
pub spec fn extent(feature: Feature) -> Int {
  claim result >= 0

  thousandths(:each, feature) + thousandths(:m, feature) + thousandths(:m2, feature)
}

pub proof fn one_feature_fits(unit: FeatureUnit, feature: Feature) {
  claim thousandths(unit, feature) <= extent(feature)
  claim if feature_fits(feature) {
    thousandths(unit, feature) <= 10_000_000 * 1000
      and cubic_mm_per_unit(unit, feature) <= 1_000_000_000_000_000_000
  }
}

pub proof fn all_features_fit(features: [Feature]) {
  claim 1000 * features.size <= features.sum(extent)
  claim every unit: FeatureUnit {
    features.sum(feature => thousandths(unit, feature)) <= features.sum(extent)
  }

  claim if features_fit(features) { features.sum(liters) <= 100 * features.sum(extent) }

  prove every feature in features {
    if feature_fits(feature) { liters(feature) <= 100 * extent(feature) }
  } by {
    soil_fits(feature)
  }
}

proof fn soil_fits(feature: Feature) {
  claim if feature_fits(feature) { liters(feature) <= 100 * extent(feature) }

  area = feature.length.units * feature.width.units
  prove if feature_fits(feature) { area * feature.depth.units <= area * 100_000 }
}

pub spec fn bags_fit(bags: [Bag]) -> Bool {
  bags.sum(bag => bag.pieces) <= 10_000_000 and bags.sum(bag => bag.kg.units) <= 1_000_000 * 1000
}

// Within those limits, these bound a quoted item's line and a whole section, in pennies.
pub const most_per_line = 2_000_000_000_000_000
pub const most_per_section = 2_200_000_000_000_000_000

// A bag needs no more than this of any treatment, in thousandths, if a box holds at least 100 g.
pub spec fn bulk(bag: Bag) -> Int { 1000 * bag.pieces + 10 * bag.kg.units }

// The bulk of the bags whose materials have these keys.
pub spec fn bulk_of(bags: [Bag], keys: [Text]) -> Int {
  claim 0 <= result <= bags.sum(bulk)

  bags.sum(bag => if keys.has(bag.material.key) { bulk(bag) } else { 0 })
}

pub proof fn one_more_material(bags: [Bag], keys: [Text], key: Text) {
  require not keys.has(key)

  claim bulk_of(bags, keys + [key])
    == bulk_of(bags, keys) + bags.filter(bag => bag.material.key == key).sum(bulk)
}

pub proof fn chosen_bags_fit(bags: [Bag], is_chosen: fn(Bag) -> Bool) {
  claim if bags_fit(bags) { bags_fit(bags.filter(is_chosen)) }
}

pub proof fn need_is_at_most(material: Material, treatment: Treatment, bags: [Bag]) {
  spec needed =
    need(material, treatment, bags.sum(bag => bag.pieces), bags.sum(bag => bag.kg.units))

  claim if material_fits(material) { needed <= bags.sum(bulk) }
  claim if material_fits(material) and bags_fit(bags) { needed <= 10_000_000 * 1000 }
}

// `most` is in pennies for a thousandth of a unit.
pub proof fn cost_is_at_most(rate: Cost, quantity: Quantity, most: Int) {
  claim if rate.units <= 1000 * most { pennies(rate, quantity) <= most * quantity.units }
}
