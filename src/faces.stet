// One side of a shape, with all that decides how it's spaced.

import ./cells { fitted, slid }
import ./profiles { Profile }
import ./shapes { Bounds, Heights, Shape }
import ./standards { Margins, Standard }
import ./units { Coordinate, Width }
import ./white { Edge, fine }

pub data Face {
  // The group's position, if one lists the shape.
  group: Size? = none,
  has_set_width: Bool = false,
  // The group's own standard or else the main one, and the edge as that sees it.
  standard: Standard,
  edge: Edge,
  // The margin before it's raised to any least margin, but after a shape has slid in its cell.
  margin: Int,
  // How much larger the margin is than it would be with no groups.
  shift: Int = 0,
  // The edge as the main standard sees it, if the group has a standard of its own.
  main_edge: Edge? = none,
}

// Each of these returns a shape's left face and its right one. This is for a shape in no group.
pub fn main_faces(shape: Shape, main: Standard) -> (Face, Face) {
  view = main.view(shape)
  (
    Face { standard: main, edge: view.left, margin: view.margins.left },
    Face { standard: main, edge: view.right, margin: view.margins.right },
  )
}

pub fn own_faces(shape: Shape, main: Standard, group: Size, own: Standard) -> (Face, Face) {
  (left, right) = main_faces(shape, main)
  view = own.view(shape)
  (
    left.seen_by(own, group, view.left, view.margins.left),
    right.seen_by(own, group, view.right, view.margins.right),
  )
}

pub fn cell_faces(
  shape: Shape,
  main: Standard,
  group: Size,
  width: Width,
  least_margin: Coordinate?,
) -> (Face, Face) {
  (left, right) = main_faces(shape, main)
  even = fitted(Margins { left: left.margin, right: right.margin }, shape.bounds, width)
  margins = slid(even, least_margin)
  (left.in_cell(group, margins.left), right.in_cell(group, margins.right))
}

// A blank's edges reach no band, so the clearance never holds it away from anything.
pub fn blank_faces(main: Standard, group: Size, width: Width) -> (Face, Face) {
  edge = main.eye.look_at(Profile { first_band: 0, insets: [] }, Heights { bottom: 0, top: 0 })
  face = Face { standard: main, edge, margin: 0 }
  (face.in_cell(group, 0), face.in_cell(group, width))
}

// Returns the margin that the table gives. One of set width is never raised, or its cell would
// grow.
pub fn Face.raised_margin(self, least: Coordinate?) -> Int {
  if @has_set_width { @margin } else { max(@margin, least else @margin) }
}

// Returns the distance from a right face to a left one, before the clearance and fixed distances.
pub fn wanted_distance(
  first: Face,
  second: Face,
  main: Standard,
  least_margin: Coordinate?,
) -> Int {
  claim if first.group != second.group and not first.has_set_width and not second.has_set_width {
    enclosed =
      main.eye.white_between(first.main_edge else first.edge, second.main_edge else second.edge)
    2 * ((result - first.shift - second.shift) * fine + enclosed - main.white).abs() <= fine
  }

  if first.has_set_width or second.has_set_width {
    return first.raised_margin(least_margin) + second.raised_margin(least_margin)
  }

  if first.group == second.group { return first.standard.distance(first.edge, second.edge) }

  main.distance(first.ungrouped(), second.ungrouped()) + first.shift + second.shift
}

fn Face.seen_by(self, standard: Standard, group: Size, edge: Edge, margin: Int) -> Face {
  Face { group, standard, edge, margin, shift: margin - @margin, main_edge: @edge }
}

fn Face.in_cell(self, group: Size, margin: Int) -> Face {
  Face { ..self, group, has_set_width: true, margin, shift: margin - @margin }
}

fn Face.ungrouped(self) -> read Edge {
  if @main_edge is some(edge) { edge } else { @edge }
}

// Says that the margins and the bounds add up to the width, and that each margin has changed by
// half of what that takes, with any odd unit on the right. A margin only gets more than that if
// it's just the least margin, and none is less, unless the cell has no room for two.
pub spec fn fills(
  bounds: Bounds,
  left: Face,
  right: Face,
  width: Int,
  least_margin: Coordinate?,
) -> Bool {
  (room, more_on_right) = (width - (bounds.right - bounds.left), right.shift - left.shift)
  if left.margin + right.margin != room { return false }
  least = least_margin else return 0 <= more_on_right <= 1
  if room < 2 * least { return left.margin == least }

  min(left.margin, right.margin) >= least
    and (more_on_right >= 0 or left.margin == least)
    and (more_on_right <= 1 or right.margin == least)
}
