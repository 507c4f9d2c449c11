// What a reference pair decides: how edges are seen, and how much white a pair should enclose.

import ./profiles { Profile }
import ./shapes { Bounds, Heights, Shape }
import ./units { Distance, Length, PositiveLength }
import ./white { Edge, Eye, distance_for, fine }

// The white to leave on each side of a shape's bounds. An open side may have a negative margin.
pub data Margins { left: Int, right: Int }

// `white` is what the reference pair encloses.
pub data Standard { eye: Eye, white: Int }

// One edge as a standard sees it, and the margin that the standard gives it.
pub data View { standard: Standard, edge: Edge, margin: Int }

pub fn Standard.new(
  first: Shape,
  second: Shape,
  distance: Distance,
  step: PositiveLength?,
  depth: Length?,
) -> Standard {
  claim result.is_scaled_to(first.bounds, second.bounds, step, depth)
  claim result.is_met_by(first, second, distance)

  eye = eye_for(first.bounds, second.bounds, step, depth)
  right = eye.look_at(first.sample(eye.step).1, first.heights())
  left = eye.look_at(second.sample(eye.step).0, second.heights())
  Standard { eye, white: distance * fine + eye.white_between(right, left) }
}

// Returns the view of a shape's left edge, and that of its right one.
pub fn Standard.views(self, shape: Shape) -> (View, View) {
  (profiles, heights) = (shape.sample(@eye.step), shape.heights())
  (left, right) = (@eye.look_at(profiles.0, heights), @eye.look_at(profiles.1, heights))
  (
    View { standard: self, margin: @left_margin(left), edge: left },
    View { standard: self, margin: @right_margin(right), edge: right },
  )
}

// Returns the distance from a right edge to a left one, which the same standard has seen.
pub fn View.distance_to(self, next: View) -> Int { @standard.distance(@edge, next.edge) }

pub fn Standard.left_margin(self, edge: Edge) -> Int { @eye.margin(edge, @white - @right_share()) }

pub fn Standard.right_margin(self, edge: Edge) -> Int { @eye.margin(edge, @right_share()) }

// If both sides rounded half of an odd distance the same way, every pair would be off by one.
fn Standard.right_share(self) -> Int { @white.floor_div(2 * fine) * fine }

// Returns the distance at which a right edge and then a left one come nearest to the standard.
pub fn Standard.distance(self, first: Edge, second: Edge) -> Int {
  claim 2 * (result * fine + @eye.white_between(first, second) - @white).abs() <= fine
  claim if first.heights.are_apart(second.heights)
      and @right_margin(first) returns before
      and @left_margin(second) returns after {
    (result - before - after).abs() <= 1
  }

  distance_for(@white, @eye.white_between(first, second))
}

// The reference pair sets the scale, so that the defaults suit any units.
fn eye_for(first: Bounds, second: Bounds, chosen_step: PositiveLength?, depth: Length?) -> Eye {
  (bottom, top) = (min(first.bottom, second.bottom), max(first.top, second.top))
  step = chosen_step else max((top - bottom) / 64, 1)
  Eye {
    step,
    depth: depth else ((top - bottom) * 3).ceil_div(16),
    body_start: bottom.floor_div(step),
    body_end: top.ceil_div(step),
  }
}

// Says that the chosen step and depth are used, or else the defaults for the reference pair's
// height, and that the bands with most weight are just those that the pair reaches.
pub spec fn Standard.is_scaled_to(
  self,
  first: Bounds,
  second: Bounds,
  chosen_step: PositiveLength?,
  chosen_depth: Length?,
) -> Bool {
  (bottom, top) = (min(first.bottom, second.bottom), max(first.top, second.top))
  (step, depth, height) = (@eye.step, @eye.depth, top - bottom)
  (if chosen_step is some(chosen) { step == chosen } else { step == max(height / 64, 1) })
    and (if chosen_depth is some(chosen) {
      depth == chosen
    } else {
      0 <= 16 * depth - 3 * height < 16
    })
    and @eye.body_start * step <= bottom < (@eye.body_start + 1) * step
    and (@eye.body_end - 1) * step < top <= @eye.body_end * step
}

// Says that the standard is the white between the first shape's right and the second one's left.
pub spec fn Standard.is_met_by(self, first: Shape, second: Shape, distance: Int) -> Bool {
  right = @eye.look_at(first.sample(@eye.step).1, first.heights())
  left = @eye.look_at(second.sample(@eye.step).0, second.heights())
  @white == distance * fine + @eye.white_between(right, left)
}

// Says that, apart from its margin, the view is what the standard makes of the profile and heights.
pub spec fn View.is_of(self, profile: Profile, heights: Heights, standard: Standard) -> Bool {
  @standard == standard
    and @edge.profile == profile
    and @edge.heights == heights
    and @edge == standard.eye.look_at(profile, heights)
}

// Says that the views of a left edge and a right one have the margins that their standards give.
pub spec fn have_their_margins(left: View, right: View) -> Bool {
  left.standard.left_margin(left.edge) returns _
    and right.standard.right_margin(right.edge) returns _
    and left.margin == left.standard.left_margin(left.edge)
    and right.margin == right.standard.right_margin(right.edge)
}
