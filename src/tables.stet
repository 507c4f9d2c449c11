// Distances, condensed to a margin on each side of each shape and corrections for some pairs.

import ./distances { Distances, Sides }
import ./units { Length }

// The white to leave on each side of a shape's bounds. An open side may have a negative margin.
pub data Margins { left: Int, right: Int }

pub type Table {
  shapes: Map<Text, Sides>,
  // These are indexed by edge.
  left_margins: List<Int>,
  right_margins: List<Int>,
  // By the first shape's right edge, and the second one's left edge.
  corrections: Map<(Size, Size), Int>,
}

// A larger tolerance gives a shorter list of corrections.
pub fn Table.condense(distances: Distances, tolerance: Length) -> Table {
  left_margins = distances.left_edges.map(edge => distances.eye.margin(edge, distances.white))
  right_margins = distances.right_edges.map(edge => distances.eye.margin(edge, distances.white))

  var corrections = Map<(Size, Size), Int>()
  for right, right_margin in right_margins {
    for left, left_margin in left_margins {
      leeway = distances.leeway(right, left, tolerance)
      plain = right_margin + left_margin
      if not (leeway.least <= plain <= leeway.most) {
        corrections[(right, left)] = leeway.ideal - plain
      }
    }
  }

  Table { shapes: distances.shapes, left_margins, right_margins, corrections }
}

// Like the two methods below, this returns none if a name is unknown.
pub fn Table.margins(self, name: Str) -> Margins? {
  sides = try @shapes.get(name)
  Margins { left: @left_margins[sides.left], right: @right_margins[sides.right] }
}

// Returns what to add to a pair's facing margins. It's 0 for most pairs.
pub fn Table.correction(self, first: Str, second: Str) -> Int? {
  @corrections.get(((try @shapes.get(first)).right, (try @shapes.get(second)).left)) else 0
}

// Returns the distance between a pair's bounds.
pub fn Table.distance(self, first: Str, second: Str) -> Int? {
  (try @margins(first)).right + (try @correction(first, second)) + (try @margins(second)).left
}
