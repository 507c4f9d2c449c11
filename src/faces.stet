// One side of a shape, with all that decides how it's spaced.

import ./cells { fitted, slid }
import ./profiles { Profile }
import ./shapes { Bounds, Heights, Shape }
import ./standards { Margins, Standard, View }
import ./units { Coordinate, Width }
import ./white { fine }

pub data Face {
  role: Role,
  // What the main standard makes of the edge, whatever group the shape is in.
  main_view: View,
  // The margin that the table gives, once it's raised or its shape has slid.
  margin: Int,
}

// How a face is spaced. Each Size is the position of the group that lists its shape.
pub type Role =
  | ungrouped
  // The View is what the group's own standard makes of the edge.
  | own_reference(Size, View)
  | in_cell(Size)

// Two faces have equal Samples if they're from one group, and are sampled the same in every band.
pub data Samples { group: Size?, profile: Profile }

// Each of these returns a shape's left face and its right one. This is for a shape in no group.
pub fn main_faces(shape: Shape, main: Standard, least_margin: Coordinate?) -> (Face, Face) {
  (left, right) = main.views(shape)
  (
    Face { role: :ungrouped, margin: raised(left.margin, least_margin), main_view: left },
    Face { role: :ungrouped, margin: raised(right.margin, least_margin), main_view: right },
  )
}

pub fn own_faces(
  shape: Shape,
  main: Standard,
  group: Size,
  own: Standard,
  least_margin: Coordinate?,
) -> (Face, Face) {
  (left, right) = main.views(shape)
  (own_left, own_right) = own.views(shape)
  (own_face(group, own_left, left, least_margin), own_face(group, own_right, right, least_margin))
}

pub fn cell_faces(
  shape: Shape,
  main: Standard,
  group: Size,
  width: Width,
  least_margin: Coordinate?,
) -> (Face, Face) {
  (left, right) = main.views(shape)
  even = fitted(Margins { left: left.margin, right: right.margin }, shape.bounds, width)
  margins = slid(even, least_margin)
  (cell_face(group, left, margins.left), cell_face(group, right, margins.right))
}

// A blank's edges reach no band, so the clearance never holds it away from anything.
pub fn blank_faces(main: Standard, group: Size, width: Width) -> (Face, Face) {
  edge = main.eye.look_at(Profile { first_band: 0, insets: [] }, Heights { bottom: 0, top: 0 })
  view = View { standard: main, edge, margin: 0 }
  (cell_face(group, view, 0), cell_face(group, view, width))
}

fn own_face(group: Size, take own: View, take main_view: View, least_margin: Coordinate?) -> Face {
  Face { margin: raised(own.margin, least_margin), role: :own_reference(group, own), main_view }
}

fn cell_face(group: Size, take main_view: View, margin: Int) -> Face {
  Face { role: :in_cell(group), main_view, margin }
}

fn raised(margin: Int, least: Coordinate?) -> Int { max(margin, least else margin) }

pub fn Face.group(self) -> Size? {
  match @role {
    :ungrouped => none
    :own_reference(group, _) | :in_cell(group) => group
  }
}

pub fn Face.has_set_width(self) -> Bool { @role is :in_cell(_) }

// All groups share the same bands, so every view of an edge has this profile.
pub fn Face.profile(self) -> read Profile { @main_view.edge.profile }

pub fn Face.samples(self) -> Samples { Samples { group: @group(), profile: @profile() } }

// Returns the view of the group's own standard, or else of the main one.
pub fn Face.view(self) -> read View {
  if @role is :own_reference(_, own) { own } else { @main_view }
}

// Returns how much a group's own reference adds to the margin, before that's raised.
pub fn Face.shift(self) -> Int {
  if @role is :own_reference(_, own) { own.margin - @main_view.margin } else { 0 }
}

// Returns the distance from a right face to a left one, before the clearance and fixed distances.
pub fn wanted_distance(first: Face, second: Face) -> Int {
  claim if first.group() != second.group()
      and not first.has_set_width()
      and not second.has_set_width() {
    main = first.main_view.standard
    enclosed = main.eye.white_between(first.main_view.edge, second.main_view.edge)
    2 * ((result - first.shift() - second.shift()) * fine + enclosed - main.white).abs() <= fine
  }

  match (first.role, second.role) {
    (:ungrouped, :ungrouped) => first.main_view.distance_to(second.main_view)
    (:in_cell(_), _) | (_, :in_cell(_)) => first.margin + second.margin
    (:own_reference(group, right), :own_reference(other, left)) if group == other =>
      right.distance_to(left)
    else => first.main_view.distance_to(second.main_view) + first.shift() + second.shift()
  }
}

// Says that the margin is the one that its group's standard gives, or the least margin if that's
// more.
pub spec fn Face.is_raised_to(self, least_margin: Coordinate?) -> Bool {
  @margin
    == if least_margin is some(least) and @view().margin < least { least } else { @view().margin }
}

// Says that the margins and the bounds add up to the width, and that each margin has changed by
// half of what that takes, with any odd unit on the right. A margin only gets more than that if
// it's just the least margin, and none is less, unless the cell has no room for two.
pub spec fn fills(
  bounds: Bounds,
  left: Face,
  right: Face,
  width: Int,
  least_margin: Coordinate?,
) -> Bool {
  room = width - (bounds.right - bounds.left)
  more_on_right = (right.margin - right.main_view.margin) - (left.margin - left.main_view.margin)
  if left.margin + right.margin != room { return false }
  least = least_margin else return 0 <= more_on_right <= 1
  if room < 2 * least { return left.margin == least }

  min(left.margin, right.margin) >= least
    and (more_on_right >= 0 or left.margin == least)
    and (more_on_right <= 1 or right.margin == least)
}
