// Everything is measured in the caller's own units, such as font units or pixels.

// Within this range, a float is still accurate to far less than a unit, and the white between two
// shapes adds up to something that fits in an Int.
pub const max_coordinate = 10_000_000

pub type Coordinate = Int where -max_coordinate <= it <= max_coordinate
pub type Length = Int where 0 <= it <= 2 * max_coordinate
pub type PositiveLength = Int where 1 <= it <= 2 * max_coordinate

// From the right of one shape's bounds to the left of the next one's. It's negative if they
// overlap.
pub type Distance = Int where -4 * max_coordinate <= it <= 4 * max_coordinate

// Of a shape's bounds and both its margins. Wide shapes may need more than a Length holds.
pub type Width = Int where it >= 0
