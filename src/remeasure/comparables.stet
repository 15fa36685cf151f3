// Chooses the item of the quote that's closest to a piece of unlisted work.

pub module

import json { Json }
import ./names { Name }

// How many times larger the larger of two sizes is.
pub type Ratio = Decimal(3)
pub type RatioLimit = Ratio where it >= 1

// What the parties agreed may be compared: the kinds within each group, up to a ratio of sizes.
pub data Comparables { groups: List<List<Name>> = [], max_size_ratio: RatioLimit = 2 }

pub Comparables is Json

pub type Kinship = same | alike | unrelated

pub fn Comparables.kinship(self, a: Name, b: Name) -> Kinship {
  claim (result == :same) == (a.key == b.key)
  claim if result == :alike {
    any group in @groups { names(group, a) and names(group, b) }
  }

  if a.key == b.key { return :same }
  if @groups.any(group => names(group, a) and names(group, b)) { :alike } else { :unrelated }
}

fn names(group: [Name], kind: Name) -> Bool { group.any(member => member.key == kind.key) }

pub type Magnitude = Int where it >= 1

// One item of the quote beside the unlisted work. The two sizes can be in any one unit.
pub data Candidate { kinship: Kinship, assumed: Magnitude, found: Magnitude }

// Why unlisted work has no comparable item.
pub table Reason | explanation: Str {
  nothing_alike  | "the quote has nothing of a comparable kind"
  too_different  | "it differs too much in size from the comparable items"
}

pub type Choice = closest(Size) | no_match(Reason)

// The ratio of the larger size to the smaller, in thousandths, rounded up.
pub spec fn gap(candidate: Candidate) -> Int {
  larger = max(candidate.assumed, candidate.found)
  (larger * 1000).ceil_div(min(candidate.assumed, candidate.found))
}

pub spec fn is_comparable(candidate: Candidate, limit: RatioLimit) -> Bool {
  candidate.kinship != :unrelated and gap(candidate) <= limit.units
}

// An item of the same kind is closer than any other. After that, size decides.
pub spec fn is_closer(a: Candidate, b: Candidate) -> Bool {
  if a.kinship == b.kinship { gap(a) < gap(b) } else { a.kinship == :same }
}

// Returns the position of the closest comparable candidate. In a tie, that's the first.
pub fn choose(candidates: [Candidate], limit: RatioLimit) -> Choice {
  claim (result is :closest(_)) == candidates.any(each => is_comparable(each, limit))
  claim (result == :no_match(:nothing_alike)) == candidates.all(each => each.kinship == :unrelated)
  claim if result is :closest(at) {
    at < candidates.size and is_comparable(candidates[at], limit) and every other in candidates {
      if is_comparable(other, limit) { not is_closer(other, candidates[at]) }
    }
  }

  var best: Size? = none
  for at, candidate in candidates {
    invariant (best is not none) == candidates[..at].any(each => is_comparable(each, limit))
    invariant if best is some(leader) {
      leader < at and is_comparable(candidates[leader], limit) and every other in candidates[..at] {
        if is_comparable(other, limit) { not is_closer(other, candidates[leader]) }
      }
    }

    if candidate.kinship == :unrelated or candidate.size_ratio() > limit.units { continue }
    if best is some(leader) and not candidate.beats(candidates[leader]) { continue }
    best = at
  }

  if best is some(at) { return :closest(at) }
  has_kin = candidates.any(candidate => candidate.kinship != :unrelated)
  :no_match(if has_kin { :too_different } else { :nothing_alike })
}

fn Candidate.beats(self, other: Candidate) -> Bool {
  if @kinship != other.kinship { return @kinship == :same }
  @size_ratio() < other.size_ratio()
}

// In thousandths. It's rounded up, so that rounding can't bring an item inside the limit.
fn Candidate.size_ratio(self) -> i128 {
  claim result == gap(self)

  larger = i128(max(@assumed, @found))
  (larger * 1000).div_round(min(@assumed, @found), :ceiling) else never
}
