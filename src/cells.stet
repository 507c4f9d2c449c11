// Fits shapes into cells of a set width.

import ./frontier { Frontier }
import ./profiles { Profile }
import ./shapes { Bounds }
import ./standards { Margins }
import ./units { Length, Width }

// A shape that's to be given a cell, with the margins that it would have in no group.
pub data Occupant { bounds: Bounds, margins: Margins, left: Profile, right: Profile }

// Returns the margins that add up to `width` with the bounds. Each changes by half the difference.
pub fn fitted(margins: Margins, bounds: Bounds, width: Int) -> Margins {
  claim result.left + (bounds.right - bounds.left) + result.right == width
  claim 0 <= (result.right - margins.right) - (result.left - margins.left) <= 1

  difference = width - (margins.left + (bounds.right - bounds.left) + margins.right)
  left_part = difference.floor_div(2)
  Margins { left: margins.left + left_part, right: margins.right + (difference - left_part) }
}

// Returns the least width, from `from` on, at which any two of the shapes are clear side by side.
pub fn least_width(occupants: [Occupant], from: Width, clearance: Length) -> Width {
  missing = shortfall(occupants, from, clearance)
  if missing == 0 { return from }

  // A wider cell adds as much to every distance, give or take the one unit that the margins may be
  // rounded by. So this tries three widths at most.
  var width = from + missing - 1
  while shortfall(occupants, width, clearance) > 0 { width += 1 }
  width
}

// Returns the most that any pair needs beyond its facing margins, or 0 if they're all clear. It
// tries each shape in the cell that starts at x = 0, after all of them in the cell that ends there.
fn shortfall(occupants: [Occupant], width: Width, clearance: Length) -> Int {
  var frontier = Frontier.new()
  for first in occupants {
    frontier.add(first.right, -first.margins_in(width).right, clearance)
  }

  var most = 0
  for second in occupants {
    margin = second.margins_in(width).left
    most = max(most, frontier.first_clear(second.left, margin) - margin)
  }

  most
}

fn Occupant.margins_in(self, width: Int) -> Margins { fitted(@margins, @bounds, width) }
