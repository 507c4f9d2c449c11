// One side of a shape, as it was sampled.

import ./units { Coordinate, Length }

// Heights are cut into bands of one size, and band 0 starts at y = 0. For each band from the
// shape's lowest to its highest, `insets` says how far the ink lies behind the shape's outermost
// point. It holds none for a band with no ink, such as the one below the dot of an i.
pub data Profile { first_band: Coordinate, insets: List<Length?> }
