// Fits shapes into cells of a set width.

import ./shapes { Bounds }
import ./standards { Margins }
import ./units { Coordinate }

// Returns the margins that add up to `width` with the bounds. Each changes by half the difference.
pub fn fitted(margins: Margins, bounds: Bounds, width: Int) -> Margins {
  claim result.left + (bounds.right - bounds.left) + result.right == width
  claim 0 <= (result.right - margins.right) - (result.left - margins.left) <= 1

  difference = width - (margins.left + (bounds.right - bounds.left) + margins.right)
  left_part = difference.floor_div(2)
  Margins { left: margins.left + left_part, right: margins.right + (difference - left_part) }
}

// Raises a margin that's too small, and takes as much from the other. If the cell has no room for
// both, the left one is kept.
pub fn slid(margins: Margins, least_margin: Coordinate?) -> Margins {
  least = least_margin else return margins
  left = max(least, margins.left - max(least - margins.right, 0))
  Margins { left, right: margins.right - (left - margins.left) }
}
