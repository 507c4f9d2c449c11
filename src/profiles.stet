// One side of a shape, as it was sampled.

import ./units { Coordinate, Length }

// Heights are cut into bands of one size, and band 0 starts at y = 0. For each band from the
// shape's lowest to its highest, `insets` says how far the ink lies behind the shape's outermost
// point. It holds none for a band with no ink, such as the one below the dot of an i.
pub data Profile { first_band: Coordinate, insets: List<Length?> }

// The band above the shape's highest.
pub fn Profile.end_band(self) -> Int { @first_band + @insets.size }

pub spec fn Profile.inset(self, band: Int) -> Int? {
  at = band - @first_band
  if 0 <= at < @insets.size and @insets[at] is some(inset) { inset } else { none }
}

// The white, measured sideways, from one profile's ink in `band` to the facing one's in `other`,
// when their bounds touch. It's none unless both have ink there.
pub spec fn gap(first: Profile, second: Profile, band: Int, other: Int) -> Int? {
  if first.inset(band) is some(before) and second.inset(other) is some(after) {
    before + after
  } else {
    none
  }
}

// Says that with their bounds `distance` apart, two facing profiles leave at least `clearance`
// between their ink, in one band or in two that adjoin.
pub spec fn keeps_clear(first: Profile, second: Profile, distance: Int, clearance: Int) -> Bool {
  every band: Int {
    every other in band - 1..=band + 1 {
      if gap(first, second, band, other) is some(white) { distance + white >= clearance }
    }
  }
}

// Returns the least distance that keeps two facing profiles `clearance` apart. If all their ink has
// a whole band between it, up and down, they can't collide, and it returns none. It's inline
// because it runs for every pair.
pub inline fn closest_distance(first: Profile, second: Profile, clearance: Length) -> Int? {
  claim every distance: Int {
    keeps_clear(first, second, distance, clearance) == (distance >= (result else distance))
  }

  // Bounds that are the clearance apart are always far enough.
  claim (result else clearance) <= clearance

  from = max(first.first_band, second.first_band - 1)
  to = min(first.end_band(), second.end_band() + 1)
  var closest: Int? = none
  spec var narrowest_band = 0
  for band in from..to {
    // One band needs exactly this distance, and no band so far needs more.
    invariant if closest is some(least) {
      any other in narrowest_band - 1..=narrowest_band + 1 {
        gap(first, second, narrowest_band, other) == clearance - least
      }
    }

    invariant every lower: Int {
      every other in lower - 1..=lower + 1 {
        if lower < band and gap(first, second, lower, other) is some(white) {
          closest is some(least) and least + white >= clearance
        }
      }
    }

    before = first.insets[band - first.first_band] else continue

    // Most bands lie too far back to matter, whatever faces them, and this saves looking.
    if closest is some(least) and least + before >= clearance { continue }

    after = second.inset_around(band) else continue
    needed = clearance - before - after
    if needed >= (closest else needed) {
      closest = needed
      spec narrowest_band = band
    }
  }

  closest
}

// Returns the inset of the outermost ink in a band and the two that adjoin it.
pub fn Profile.inset_around(self, band: Int) -> Int? {
  least_of(least_of(@inset_in(band - 1), @inset_in(band)), @inset_in(band + 1))
}

fn Profile.inset_in(self, band: Int) -> Int? { try try @insets.get(band - @first_band) }

fn least_of(one: Int?, other: Int?) -> Int? {
  if one is some(a) and other is some(b) { min(a, b) } else { one else other }
}
