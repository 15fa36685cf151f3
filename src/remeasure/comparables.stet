// Chooses the item of the quote that's closest to a piece of unlisted work.

pub module

import json { Json }
import ./names { Name, Names, is_one_of }

// How many times larger the larger of two sizes is.
pub type Ratio = Decimal(3)
pub type RatioLimit = Ratio where it >= 1

// What the quote says may be compared: the kinds within each group, up to a ratio of sizes.
pub data Comparables { groups: List<List<Name>> = [], max_size_ratio: RatioLimit = 2 }

pub Comparables is Json

pub type Kinship = same | alike | unrelated

pub spec fn kinship_of(comparable: Comparables, quoted: Names, found: Name) -> Kinship {
  share_a_group = any group in comparable.groups {
    (any member in group { is_one_of(member, quoted) })
      and (any member in group { member.key == found.key })
  }

  if is_one_of(found, quoted) { :same } else if share_a_group { :alike } else { :unrelated }
}

// An item is as near to what was found as the nearest of its names.
pub fn Comparables.kinship(self, quoted: Names, found: Name) -> Kinship {
  claim result == kinship_of(self, quoted, found)

  if quoted.has(found) { return :same }
  share_a_group = @groups.any(group => {
    is_in_group(found, group) and group.any(member => quoted.has(member))
  })

  if share_a_group { :alike } else { :unrelated }
}

fn is_in_group(kind: Name, group: [Name]) -> Bool { group.any(member => member.key == kind.key) }

pub type Magnitude = Int where it >= 1

// One item of the quote beside the unlisted work. The two sizes can be in any one unit.
pub data Candidate { kinship: Kinship, assumed: Magnitude, found: Magnitude }

// Why unlisted work has no comparable item.
pub table Reason | explanation: Str {
  nothing_alike  | "the quote has nothing of a comparable kind"
  too_different  | "it differs too much in size from the comparable items"
}

pub type Choice = closest(Size) | no_match(Reason)

// How near an item is to some unlisted work. The gap is the ratio of their sizes, in thousandths.
pub spec data Likeness { kinship: Kinship, gap: Int }

// The ratio of the larger size to the smaller, in thousandths, rounded up.
pub spec fn gap(a: Int, b: Int) -> Int {
  if a < 1 or b < 1 { 0 } else { (max(a, b) * 1000).ceil_div(min(a, b)) }
}

pub spec fn likeness(candidate: Candidate) -> Likeness {
  Likeness { kinship: candidate.kinship, gap: gap(candidate.assumed, candidate.found) }
}

pub spec fn is_comparable(item: Likeness, limit: RatioLimit) -> Bool {
  item.kinship != :unrelated and item.gap <= limit.units
}

// An item of the same kind is closer than any other. After that, size decides.
pub spec fn is_closer(a: Likeness, b: Likeness) -> Bool {
  if a.kinship == b.kinship { a.gap < b.gap } else { a.kinship == :same }
}

// The item at this position is comparable, no comparable item is closer, and no earlier one is as
// close.
pub spec fn is_closest(items: [Likeness], at: Int, limit: RatioLimit) -> Bool {
  0 <= at < items.size and is_comparable(items[at], limit) and every i, other in items {
    if is_comparable(other, limit) {
      if i < at { is_closer(items[at], other) } else { not is_closer(other, items[at]) }
    }
  }
}

// Why none of these items can price the work, or none if one can.
pub spec fn why_unpriced(items: [Likeness], limit: RatioLimit) -> Reason? {
  if any item in items { is_comparable(item, limit) } { return none }
  if every item in items { item.kinship == :unrelated } { :nothing_alike } else { :too_different }
}

// Returns the position of the closest comparable candidate. In a tie, that's the first.
pub fn choose(candidates: [Candidate], limit: RatioLimit) -> Choice {
  spec items = candidates.map(likeness)

  claim match result {
    :closest(at) => is_closest(items, at, limit)
    :no_match(reason) => why_unpriced(items, limit) == reason
  }

  var best: Size? = none
  for at, candidate in candidates {
    invariant if best is some(leader) {
      is_closest(items[..at], leader, limit)
    } else {
      every item in items[..at] { not is_comparable(item, limit) }
    }

    if candidate.kinship == :unrelated or candidate.size_ratio() > limit.units { continue }
    if best is some(leader) and not candidate.beats(candidates[leader]) { continue }
    best = at
  }

  if best is some(at) { return :closest(at) }
  has_kin = candidates.any(candidate => candidate.kinship != :unrelated)
  :no_match(if has_kin { :too_different } else { :nothing_alike })
}

fn Candidate.beats(self, other: Candidate) -> Bool {
  if @kinship != other.kinship { return @kinship == :same }
  @size_ratio() < other.size_ratio()
}

// In thousandths. It's rounded up, so that rounding can't bring an item inside the limit.
fn Candidate.size_ratio(self) -> i128 {
  claim result == gap(@assumed, @found)

  larger = i128(max(@assumed, @found))
  (larger * 1000).div_round(min(@assumed, @found), :ceiling) else never
}

pub proof fn just_one_is_closest(items: [Likeness], limit: RatioLimit) {
  claim every i in 0..items.size {
    every j in 0..items.size {
      if is_closest(items, i, limit) and is_closest(items, j, limit) { i == j }
    }
  }
}
