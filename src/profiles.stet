// One side of a shape, as it was sampled.

import ./units { Coordinate, Length }

// Heights are cut into bands of one size, and band 0 starts at y = 0. For each band from the
// shape's lowest to its highest, `insets` says how far the ink lies behind the shape's outermost
// point. It holds none for a band with no ink, such as the one below the dot of an i.
pub data Profile { first_band: Coordinate, insets: List<Length?> }

// The band above the shape's highest.
pub fn Profile.end_band(self) -> Int { @first_band + @insets.size }

pub spec fn Profile.inset(self, band: Int) -> Int? {
  at = band - @first_band
  if 0 <= at < @insets.size and @insets[at] is some(inset) { inset } else { none }
}

// The white, measured sideways, from one profile's ink in `band` to the facing one's in `other`,
// when their bounds touch. It's none unless both have ink there.
pub spec fn gap(first: Profile, second: Profile, band: Int, other: Int) -> Int? {
  if first.inset(band) is some(before) and second.inset(other) is some(after) {
    before + after
  } else {
    none
  }
}

// Says that with their bounds `distance` apart, two facing profiles leave at least `clearance`
// between their ink, in one band or in two that adjoin.
pub spec fn keeps_clear(first: Profile, second: Profile, distance: Int, clearance: Int) -> Bool {
  every band: Int {
    every other in band - 1..=band + 1 {
      if gap(first, second, band, other) is some(white) { distance + white >= clearance }
    }
  }
}

// Returns the least distance that keeps two facing profiles `clearance` apart. If no band has ink
// on both sides, they can't collide, and it returns none.
pub fn closest_distance(first: Profile, second: Profile, clearance: Length) -> Int? {
  claim every distance: Int {
    keeps_clear(first, second, distance, clearance) == (distance >= (result else distance))
  }

  // Bounds that are the clearance apart are always far enough.
  claim (result else clearance) <= clearance

  var closest: Int? = none
  spec var narrowest_band = 0
  for band in max(first.first_band, second.first_band)..min(first.end_band(), second.end_band()) {
    // One band needs exactly this distance, and no band so far needs more.
    invariant if closest is some(least) {
      gap(first, second, narrowest_band, narrowest_band) == clearance - least
    }

    invariant every lower: Int {
      if lower < band and gap(first, second, lower, lower) is some(white) {
        closest is some(least) and least + white >= clearance
      }
    }

    before = first.insets[band - first.first_band] else continue
    after = second.insets[band - second.first_band] else continue
    needed = clearance - before - after
    if needed >= (closest else needed) {
      closest = needed
      spec narrowest_band = band
    }
  }

  closest
}
