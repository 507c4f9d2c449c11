// Fits shapes into cells of a set width.

import ./frontier { Frontier }
import ./profiles { Profile, keeps_clear }
import ./shapes { Bounds }
import ./standards { Margins }
import ./units { Coordinate, Length, Width }

// A shape that's to be given a cell, with the margins that it would have in no group.
pub data Occupant {
  bounds: Bounds,
  margins: Margins,
  least_margin: Coordinate?,
  left: Profile,
  right: Profile,
}

// Returns the margins that add up to `width` with the bounds. Each changes by half the difference.
pub fn fitted(margins: Margins, bounds: Bounds, width: Int) -> Margins {
  claim result.left + (bounds.right - bounds.left) + result.right == width
  claim 0 <= (result.right - margins.right) - (result.left - margins.left) <= 1

  difference = width - (margins.left + (bounds.right - bounds.left) + margins.right)
  left_part = difference.floor_div(2)
  Margins { left: margins.left + left_part, right: margins.right + (difference - left_part) }
}

// Raises a margin that's too small, and takes as much from the other. If the cell has no room for
// both, the left one is kept.
pub fn slid(margins: Margins, least_margin: Coordinate?) -> Margins {
  least = least_margin else return margins
  left = max(least, margins.left - max(least - margins.right, 0))
  Margins { left, right: margins.right - (left - margins.left) }
}

// Returns the least width, from `from` on, at which any two of the shapes are clear side by side.
pub fn least_width(occupants: [Occupant], from: Width, clearance: Length) -> Width {
  claim result >= from and are_clear(occupants, result, clearance, 0)
  claim every width in from..result { not are_clear(occupants, width, clearance, 0) }

  missing = shortfall(occupants, from, clearance)
  if missing == 0 { return from }

  // Every two units of width add one to each margin, and so two to every pair. But an odd unit goes
  // to only one margin of each shape, and may miss a pair, so the first guess has one to spare.
  // A margin that's held at the least margin gains nothing, so even that may be far too little.
  var narrow = from, wide = from + missing + 1
  while shortfall(occupants, wide, clearance) > 0 {
    invariant from <= narrow < wide and not are_clear(occupants, narrow, clearance, 0)

    (narrow, wide) = (wide, wide + (wide - from))
  }

  while wide - narrow > 1 {
    // The least width is above `narrow`, and no more than `wide`.
    invariant from <= narrow < wide and not are_clear(occupants, narrow, clearance, 0)
    invariant are_clear(occupants, wide, clearance, 0)

    middle = narrow + (wide - narrow) / 2
    if shortfall(occupants, middle, clearance) > 0 { narrow = middle } else { wide = middle }
  }

  prove every width in from..wide { not are_clear(occupants, width, clearance, 0) } by {
    stay_clear(occupants, width, narrow, clearance)
  }

  wide
}

// Returns the most that any pair needs beyond its facing margins, or 0 if they're all clear. It
// tries each shape in the cell that starts at x = 0, after all of them in the cell that ends there.
fn shortfall(occupants: [Occupant], width: Width, clearance: Length) -> Int {
  claim result >= 0 and are_clear(occupants, width, clearance, result)
  claim (result == 0) == are_clear(occupants, width, clearance, 0)
  claim result == 0 or not are_clear(occupants, width, clearance, result - 1)

  var frontier = Frontier.new()
  for at, first in occupants {
    invariant every left: Profile {
      every x: Int {
        frontier.allows(left, x) == every done in occupants[..at] {
          keeps_clear(done.right, left, x + done.right_in(width), clearance)
        }
      }
    }

    frontier.add(first.right, -first.margins_in(width).right, clearance)
  }

  var most = 0
  for second in occupants {
    margin = second.margins_in(width).left
    most = max(most, frontier.first_clear(second.left, margin) - margin)
  }

  most
}

fn Occupant.margins_in(self, width: Int) -> Margins {
  claim result.left == @left_in(width) and result.right == @right_in(width)

  slid(fitted(@margins, @bounds, width), @least_margin)
}

// Says that in cells of this width, with `extra` between them, any two of the shapes are clear.
pub spec fn are_clear(occupants: [Occupant], width: Int, clearance: Int, extra: Int) -> Bool {
  every first in occupants {
    every second in occupants {
      keeps_clear(
        first.right,
        second.left,
        first.right_in(width) + extra + second.left_in(width),
        clearance,
      )
    }
  }
}

pub spec fn Occupant.left_in(self, width: Int) -> Int {
  room = width - (@bounds.right - @bounds.left)
  even = @margins.left + (room - @margins.left - @margins.right).floor_div(2)
  if @least_margin is some(least) { max(least, min(even, room - least)) } else { even }
}

pub spec fn Occupant.right_in(self, width: Int) -> Int {
  width - @left_in(width) - (@bounds.right - @bounds.left)
}

// A wider cell makes no margin smaller, so it brings no two shapes closer.
proof fn stay_clear(occupants: [Occupant], width: Int, wider: Int, clearance: Int) {
  require width <= wider

  claim if are_clear(occupants, width, clearance, 0) { are_clear(occupants, wider, clearance, 0) }
}
