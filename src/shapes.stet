// The letters or icons to be spaced.

import ./curves { Curve, Piece, Point, slack }
import ./profiles { Profile }
import ./units { Coordinate, Length, PositiveLength, max_coordinate }

// Each segment starts where the last one ended. Its control points come first, and then its end.
pub type Segment = line(Point) | quadratic(Point, Point) | cubic(Point, Point, Point)

// A closed path. If it doesn't end at its start, a straight line closes it.
pub data Contour { start: Point, segments: List<Segment> }

// The smallest box of whole units that holds a shape's ink.
pub data Bounds { left: Coordinate, right: Coordinate, bottom: Coordinate, top: Coordinate }

// The bottom and the top of a shape's bounds.
internal data Heights { bottom: Coordinate, top: Coordinate }

pub type Shape { pub readonly name: Text, pub readonly bounds: Bounds, rises: List<Rise> }

// A piece of the outline, and the whole heights between which it counts as ink.
type Rise { piece: Piece, bottom: Coordinate, top: Coordinate } where bottom < top

// Each case holds the shape's name.
pub type ShapeError = blank(Text) | out_of_range(Text)

ShapeError is Shown {
  fn text(self) -> Text {
    match self {
      :blank(name) => "\"{name}\" has no ink, so it has no edges to space"
      :out_of_range(name) =>
        "\"{name}\" has a coordinate that isn't within {max_coordinate.with_commas()} of zero"
    }
  }
}

pub fn Contour.polygon(corners: [Point]) -> Contour {
  Contour { start: corners.first() else (0.0, 0.0), segments: corners.map(to => Segment.line(to)) }
}

// Only the outermost ink matters, so the contours may overlap, and run in either direction.
pub fn Shape.from_outline(name: Str, contours: [Contour]) -> Shape fails ShapeError {
  if not contours.all(contour => contour.is_in_range()) { fail :out_of_range(name) }

  pieces = contours.flat_map(contour => contour.curves()).flat_map(curve => curve.pieces())
  if pieces.is_empty() { fail :blank(name) }

  rises = rises_of(pieces)
  (left, right) = extent(rises)
  bounds = Bounds {
    left: round_down(left),
    right: round_up(right),
    bottom: rises.map(rise => rise.bottom).min() else panic("it isn't blank"),
    top: rises.map(rise => rise.top).max() else panic("it isn't blank"),
  }

  Shape { name, bounds, rises }
}

// `is_ink` is given a column and a row, and row 0 is at the top. Column 0 starts at x = 0, and the
// last row rests on y = `bottom`. Distances are whole units, so a `pixel_size` above 1 lets them be
// fractions of a pixel.
pub fn Shape.from_mask(
  name: Str,
  width: Size,
  height: Size,
  is_ink: fn(Int, Int) -> Bool,
  pixel_size: PositiveLength = 1,
  bottom: Coordinate = 0,
) -> Shape fails ShapeError {
  pixel = F64(pixel_size)
  var strips = List<Contour>()
  for row in 0..height {
    var span: Span? = none
    for column in 0..width {
      if is_ink(column, row) { span = widened(span, F64(column)) }
    }

    // Only a row's ends can face a neighbor, so one rectangle stands for all of it.
    ink = span else continue
    (left, right) = (ink.left * pixel, (ink.right + 1.0) * pixel)
    top = F64(bottom) + F64(height - row) * pixel
    strips.push(Contour.polygon([
      (left, top),
      (right, top),
      (right, top - pixel),
      (left, top - pixel),
    ]))
  }

  Shape.from_outline(name, strips)
}

internal fn Shape.heights(self) -> Heights { Heights { bottom: @bounds.bottom, top: @bounds.top } }

internal spec fn Heights.are_apart(self, other: Heights) -> Bool {
  @top <= other.bottom or other.top <= @bottom
}

// Returns the shape's left and right profiles, in bands that are `step` high. Each band records the
// outermost ink anywhere in it, so no stroke is thin enough to fall between two samples.
internal fn Shape.sample(self, step: PositiveLength) -> (Profile, Profile) {
  first_band = @bounds.bottom.floor_div(step)
  var spans = List<Span?>.filled(@bounds.top.ceil_div(step) - first_band, none)
  for rise in @rises {
    piece = rise.piece
    end_band = rise.top.ceil_div(step)
    var entry = piece.bottom().0
    for band in rise.bottom.floor_div(step)..end_band {
      exit = if band + 1 == end_band { piece.top().0 } else { piece.x_at(F64((band + 1) * step)) }
      edit span = spans[band - first_band]
      span = widened(widened(span, entry), exit)
      entry = exit
    }
  }

  // Insets are measured from the outermost ink and not from the rounded bounds, so that an edge has
  // the same profile wherever it was drawn. Both roundings can only add to the real clearance.
  (left, right) = extent(@rises)
  (
    Profile { first_band, insets: spans.map(span => span.map(ink => inset(ink.left - left))) },
    Profile { first_band, insets: spans.map(span => span.map(ink => inset(right - ink.right))) },
  )
}

// How far some ink reaches to each side.
type Span { left: F64, right: F64 }

fn widened(span: Span?, x: F64) -> Span {
  ink = span else Span { left: x, right: x }
  Span { left: min(ink.left, x), right: max(ink.right, x) }
}

fn Span.holds(self, piece: Piece) -> Bool {
  [piece.bottom(), piece.top()].all(((x, _)) => @left - slack <= x <= @right + slack)
}

fn inset(depth: F64) -> Length { round_down(depth) }

fn Contour.is_in_range(self) -> Bool {
  is_in_range(@start) and @segments.all(segment => match segment {
    :line(to) => is_in_range(to)
    :quadratic(control, to) => is_in_range(control) and is_in_range(to)
    :cubic(first, second, to) => is_in_range(first) and is_in_range(second) and is_in_range(to)
  })
}

// This is false for NaN too.
fn is_in_range(point: Point) -> Bool {
  point.0.abs() <= F64(max_coordinate) and point.1.abs() <= F64(max_coordinate)
}

fn Contour.curves(self) -> List<Curve> {
  var curves = List<Curve>(), from = @start
  for segment in @segments {
    (curve, end) = match segment {
      :line(to) => (Curve.line(from, to), to)
      :quadratic(control, to) => (Curve.quadratic(from, control, to), to)
      :cubic(first, second, to) => (Curve.cubic(from, first, second, to), to)
    }

    curves.push(curve)
    from = end
  }

  curves.push(Curve.line(from, @start))
  curves
}

// A piece that's within `slack` of one whole height all along is a sliver. If taller pieces end at
// that height and reach as far to both sides, it's their level edge, bent by a rounding error.
// Otherwise it's a hairline, and counts on whichever sides of that height it lies.
fn rises_of(pieces: [Piece]) -> List<Rise> {
  var rises = List<Rise>(), slivers = List<(Piece, Int)>(), corners = Map<Int, Span>()
  for piece in pieces {
    (bottom, top) = (round_down(piece.bottom().1), round_up(piece.top().1))
    if bottom == top {
      slivers.push((piece, bottom))
      continue
    }

    rises.push(Rise { piece, bottom, top })
    for (x, y) in [piece.bottom(), piece.top()] {
      height = round_down(y)
      if height == round_up(y) { corners[height] = widened(corners.get(height), x) }
    }
  }

  for (piece, height) in slivers {
    if corners.get(height) is some(span) and span.holds(piece) { continue }
    rises.push(Rise {
      piece,
      bottom: if piece.may_go_below(F64(height)) { height - 1 } else { height },
      top: if piece.may_go_above(F64(height)) { height + 1 } else { height },
    })
  }

  rises
}

// Returns the least and the greatest that x gets.
fn extent(rises: [Rise]) -> (F64, F64) {
  var least = F64.infinity(), greatest = -F64.infinity()
  for rise in rises {
    for (x, _) in [rise.piece.bottom(), rise.piece.top()] {
      least = min(least, x)
      greatest = max(greatest, x)
    }
  }

  (least, greatest)
}

fn round_down(x: F64) -> Int {
  (x + slack).floor().to_int() else panic("the range was checked")
}

fn round_up(x: F64) -> Int { -round_down(-x) }
