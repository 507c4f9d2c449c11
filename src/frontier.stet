// Where the next shape in a row may stand.

import ./profiles { Profile, keeps_clear }
import ./units { Length }

// For each band, the least x at which ink would be clear of all the shapes so far. So placing a
// shape takes no longer in a long row than in a short one. It's a Map because small shapes may be
// millions of bands apart.
pub type Frontier { limits: Map<Int, Int> }

pub fn Frontier.new() -> Frontier {
  claim every left: Profile {
    every x: Int { result.allows(left, x) }
  }

  Frontier { limits: Map() }
}

// Adds a shape whose bounds end at `end`.
pub fn Frontier.add(edit self, right: Profile, end: Int, clearance: Length) {
  claim every left: Profile {
    every x: Int {
      @allows(left, x)
        == ((old self).allows(left, x) and keeps_clear(right, left, x - end, clearance))
    }
  }

  for band in right.first_band - 1..right.end_band() + 1 {
    // The bands so far have been pushed out as far as the shape needs, and no others have moved.
    invariant every other: Int {
      before = (old @limits).get(other)
      if other < band and right.inset_around(other) is some(inset) {
        needed = end - inset + clearance
        @limits.get(other) == max(needed, before else needed)
      } else {
        @limits.get(other) == before
      }
    }

    inset = right.inset_around(band) else continue
    needed = end - inset + clearance
    edit limit = @limits.get_or_insert(band, needed)
    limit = max(limit, needed)
  }
}

// Returns the least x, from `wanted` on, at which a shape's bounds may start.
pub fn Frontier.first_clear(self, left: Profile, wanted: Int) -> Int {
  claim result >= wanted and @allows(left, result)
  claim result == wanted or not @allows(left, result - 1)

  var x = wanted
  for band in left.first_band..left.end_band() {
    inset = left.insets[band - left.first_band] else continue
    limit = @limits.get(band) else continue
    x = max(x, limit - inset)
  }

  x
}

// Says that a shape's bounds may start at `x`.
pub spec fn Frontier.allows(self, left: Profile, x: Int) -> Bool {
  every band: Int {
    if @limits.get(band) is some(limit) and left.inset(band) is some(inset) { x + inset >= limit }
  }
}
