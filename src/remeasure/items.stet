// An item of excavation in the quote, and the features that it covers.

pub module

import json { Json }
import ./amounts { Cubic, Measure, Meters, Quantity, TooLarge, Unit, Volume }
import ./names { Name, Names, is_one_of, share_a_name }
import ./rates { Rate }
import ./records { Feature }

// Features are counted, or measured by their length or their area in plan.
pub table FeatureUnit | unit: Unit {
  each                | :each
  m                   | :m
  m2                  | :m2
}

pub data Item {
  code: Name,
  description: Text = "",
  kind: Name,
  also: List<Name> = [],  // Other names that its features may be recorded under.
  deeper_than: Quantity = 0,
  depth_up_to: Meters?,  // None means any depth.
  measured_by: FeatureUnit,
  quantity: Quantity,
  price: Rate,
  // The soil that the rate assumes in one unit, as length x width x depth.
  m3_per_unit: Volume,
  m3_up_to: Volume?,  // The most soil in one unit that's covered. None means any size.
}
  where not (depth_up_to is some(limit) and limit <= deeper_than),
    "must have a depth_up_to that's greater than its deeper_than",
    measured_by.unit.can_measure(quantity), "must have a whole quantity, since it's counted",
    quantity > 0 or price.fixed == 0, "can't spread fixed costs over a quantity of 0",
    not (m3_up_to is some(most) and most < m3_per_unit),
    "must have an m3_up_to that's at least its m3_per_unit"

pub Item is Json { measured_by as "unit" }

pub spec fn names_of(item: Item) -> Names { Names { own: item.kind, also: item.also } }

pub fn Item.names(self) -> Names { Names { own: @kind, also: @also } }

spec fn spans(item: Item, millimeters: Int) -> Bool {
  item.deeper_than.units < millimeters
    and if item.depth_up_to is some(limit) { millimeters <= limit.units }
}

// The item has a size limit, and one unit of the feature has more soil than that.
pub spec fn outgrows(feature: Feature, item: Item) -> Bool {
  item.m3_up_to is some(limit) and cubic_mm_per_unit(item.measured_by, feature) > limit.units
}

// The feature has one of the item's names, is within its range of depths, and isn't too large.
pub spec fn falls_under(feature: Feature, item: Item) -> Bool {
  is_one_of(feature.kind, names_of(item))
    and spans(item, feature.depth.units)
    and not outgrows(feature, item)
}

// Two items share a name, and both take the shallowest depth that's deep enough for both.
pub spec fn clash(a: Item, b: Item) -> Bool {
  depth = max(a.deeper_than.units, b.deeper_than.units) + 1
  share_a_name(names_of(a), names_of(b)) and spans(a, depth) and spans(b, depth)
}

pub fn Item.covers(self, feature: Feature) -> Bool {
  claim result == falls_under(feature, self)

  @names().has(feature.kind)
    and feature.depth > @deeper_than
    and @reaches(feature.depth)
    and @has_room_for(feature)
}

// Tells whether both items take the same kind at some depth, whatever their size limits.
pub fn Item.overlaps(self, other: Item) -> Bool {
  claim result == clash(self, other)
  claim every feature: Feature {
    if falls_under(feature, self) and falls_under(feature, other) { result }
  }

  other.names().has_any(@names())
    and @goes_below(other.deeper_than)
    and other.goes_below(@deeper_than)
}

fn Item.reaches(self, depth: Meters) -> Bool { depth <= (@depth_up_to else return true) }

fn Item.goes_below(self, depth: Quantity) -> Bool { depth < (@depth_up_to else return true) }

fn Item.has_room_for(self, feature: Feature) -> Bool {
  limit = @m3_up_to else return true

  // Soil that's too much to work out is over any limit.
  soil = @measured_by.volume_per_unit(feature) catch TooLarge(_) { return false }
  soil <= limit
}

// How much a feature counts for, in thousandths of the unit.
pub spec fn thousandths(unit: FeatureUnit, feature: Feature) -> Int {
  match unit {
    :each => 1000
    :m => feature.length.units
    :m2 => (feature.length.units * feature.width.units + 500) / 1000
  }
}

pub fn FeatureUnit.measure(self, feature: Feature) -> Quantity fails TooLarge {
  claim fails == (thousandths(self, feature) > Int.max_value())
  claim if succeeds { result.units == thousandths(self, feature) }

  match self {
    :each => 1
    :m => feature.length
    :m2 => feature.length.mul(feature.width, :half_up) else fail TooLarge {}
  }
}

pub fn FeatureUnit.measure_all(self, features: [Feature]) -> Quantity fails TooLarge {
  claim fails == (features.sum(feature => thousandths(self, feature)) > Int.max_value())
  claim if succeeds {
    result.units == features.sum(feature => thousandths(self, feature))
  }

  claim if succeeds { @unit.can_measure(result) }

  var total: Quantity = 0
  for at, feature in features {
    invariant total.units == features[..at].sum(done => thousandths(self, done))
    invariant @unit.can_measure(total)

    total = total.checked_add(@measure(feature)) else fail TooLarge {}
  }

  total
}

// The soil in one unit of a feature: all of it, a meter of its length or a square meter of its
// plan.
pub spec fn cubic_mm_per_unit(unit: FeatureUnit, feature: Feature) -> Int {
  match unit {
    :each => feature.length.units * feature.width.units * feature.depth.units
    :m => 1000 * feature.width.units * feature.depth.units
    :m2 => 1000 * 1000 * feature.depth.units
  }
}

pub fn FeatureUnit.volume_per_unit(self, feature: Feature) -> Volume fails TooLarge {
  claim fails == (cubic_mm_per_unit(self, feature) > Int.max_value())
  claim if succeeds { result.units == cubic_mm_per_unit(self, feature) }

  length: Meters = if self == :each { feature.length } else { 1 }
  width: Meters = if self == :m2 { 1 } else { feature.width }
  area = length.units.checked_mul(width.units) else fail TooLarge {}
  Cubic.units(area.checked_mul(feature.depth.units) else fail TooLarge {})
}

// All of a feature's soil, in thousandths of a cubic meter, with a half rounded up.
pub spec fn liters(feature: Feature) -> Int {
  (feature.length.units * feature.width.units * feature.depth.units + 500_000) / 1_000_000
}

// Each feature's m3 is rounded before it's added.
pub fn m3_of_all(features: [Feature]) -> Quantity fails TooLarge {
  claim fails == (features.sum(liters) > Int.max_value())
  claim if succeeds { result.units == features.sum(liters) }

  var total: Quantity = 0
  for at, feature in features {
    invariant total.units == features[..at].sum(liters)

    total = total.checked_add(m3_of(feature)) else fail TooLarge {}
  }

  total
}

fn m3_of(feature: Feature) -> Quantity fails TooLarge {
  claim fails == (liters(feature) > Int.max_value())
  claim if succeeds { result.units == liters(feature) }

  area = i128(feature.length.units) * feature.width.units
  cubic_mm = area.checked_mul(feature.depth.units) else fail TooLarge {}
  rounded = cubic_mm.div_round(1_000_000, :half_up) else never
  Measure.units(Int.of(rounded) else fail TooLarge {})
}
