// The letters or icons to be spaced.

import ./curves { Curve, Piece, Point, slack }
import ./units { Coordinate, max_coordinate }

// Each segment starts where the last one ended. Its control points come first, and then its end.
pub type Segment = line(Point) | quadratic(Point, Point) | cubic(Point, Point, Point)

// A closed path. If it doesn't end at its start, a straight line closes it.
pub data Contour { start: Point, segments: List<Segment> }

// The smallest box of whole units that holds a shape's ink.
pub data Bounds { left: Coordinate, right: Coordinate, bottom: Coordinate, top: Coordinate }

pub type Shape { pub readonly name: Text, pub readonly bounds: Bounds, pieces: List<Piece> }

// Each case holds the shape's name.
pub type ShapeError = blank(Text) | out_of_range(Text)

ShapeError is Shown {
  fn text(self) -> Text {
    match self {
      :blank(name) => "\"{name}\" has no ink, so it has no edges to space"
      :out_of_range(name) =>
        "\"{name}\" has a coordinate that isn't within {max_coordinate.with_commas()} of zero"
    }
  }
}

pub fn Contour.polygon(corners: [Point]) -> Contour {
  Contour { start: corners.first() else (0.0, 0.0), segments: corners.map(to => Segment.line(to)) }
}

// Only the outermost ink matters, so the contours may overlap, and run in either direction.
pub fn Shape.from_outline(name: Str, contours: [Contour]) -> Shape fails ShapeError {
  if not contours.all(contour => contour.is_in_range()) { fail :out_of_range(name) }

  pieces = contours.flat_map(contour => contour.curves()).flat_map(curve => curve.pieces())
  if pieces.is_empty() { fail :blank(name) }

  (left, right) = extent(pieces, point => point.0)
  (bottom, top) = extent(pieces, point => point.1)
  bounds = Bounds {
    left: round_down(left),
    right: round_up(right),
    bottom: round_down(bottom),
    top: round_up(top),
  }

  Shape { name, bounds, pieces }
}

fn Contour.is_in_range(self) -> Bool {
  is_in_range(@start) and @segments.all(segment => match segment {
    :line(to) => is_in_range(to)
    :quadratic(control, to) => is_in_range(control) and is_in_range(to)
    :cubic(first, second, to) => is_in_range(first) and is_in_range(second) and is_in_range(to)
  })
}

// This is false for NaN too.
fn is_in_range(point: Point) -> Bool {
  point.0.abs() <= F64(max_coordinate) and point.1.abs() <= F64(max_coordinate)
}

fn Contour.curves(self) -> List<Curve> {
  var curves = List<Curve>(), from = @start
  for segment in @segments {
    (curve, end) = match segment {
      :line(to) => (Curve.line(from, to), to)
      :quadratic(control, to) => (Curve.quadratic(from, control, to), to)
      :cubic(first, second, to) => (Curve.cubic(from, first, second, to), to)
    }

    curves.push(curve)
    from = end
  }

  curves.push(Curve.line(from, @start))
  curves
}

// Returns the least and the greatest that a coordinate gets.
fn extent(pieces: [Piece], coordinate: fn(Point) -> F64) -> (F64, F64) {
  var least = F64.infinity(), greatest = -F64.infinity()
  for piece in pieces {
    for end in [piece.bottom(), piece.top()] {
      least = min(least, coordinate(end))
      greatest = max(greatest, coordinate(end))
    }
  }

  (least, greatest)
}

fn round_down(x: F64) -> Int {
  (x + slack).floor().to_int() else panic("the range was checked")
}

fn round_up(x: F64) -> Int { -round_down(-x) }
