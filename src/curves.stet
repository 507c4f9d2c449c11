// The geometry of an outline: cubic Bézier curves, cut into pieces that never turn back.

// x, and then y.
pub type Point = (F64, F64)

// Rounding errors are far smaller than this, and anything that can be seen is far larger. Without
// it, a stem that's computed to end at 100.0000000001 would be a whole unit wider. It limits how
// exactly ink is located, and not how thin ink may be.
pub const slack = 1e-6

// One coordinate of a curve, as its four control values.
type Cubic = [F64; 4]

pub type Curve { x: Cubic, y: Cubic }

// A part of a curve that rises as its parameter goes from `low` to `high`, and keeps to one
// direction in x. So between any two heights, its x is most extreme at those heights.
pub type Piece { curve: Curve, low: F64, high: F64 }

// A curve is stored from the same end whichever way it was drawn, so that its rounding errors are
// the same too. Where it's nearly level, a tiny error in y is a large one in x.
pub fn Curve.cubic(from: Point, first: Point, second: Point, to: Point) -> Curve {
  is_backward = (to.1, second.1, to.0, second.0) < (from.1, first.1, from.0, first.0)
  [a, b, c, d] = if is_backward { [to, second, first, from] } else { [from, first, second, to] }
  Curve { x: [a.0, b.0, c.0, d.0], y: [a.1, b.1, c.1, d.1] }
}

pub fn Curve.quadratic(from: Point, control: Point, to: Point) -> Curve {
  Curve.cubic(from, third_of_the_way(control, from), third_of_the_way(control, to), to)
}

pub fn Curve.line(from: Point, to: Point) -> Curve {
  Curve.cubic(from, third_of_the_way(from, to), third_of_the_way(to, from), to)
}

// A level curve has no pieces, since any ink that it bounds is also bounded by a piece that rises.
// That's only true if it's exactly level: the ends of a hairline rise by next to nothing.
pub fn Curve.pieces(self) -> List<Piece> {
  if @y.all(y => y == @y[0]) { return [] }

  var cuts = turning_points(@x) + turning_points(@y) + [0.0, 1.0]
  cuts.sort_by(t => t)

  var pieces = List<Piece>()
  for i in 1..cuts.size {
    (from, to) = (cuts[i - 1], cuts[i])
    if from == to { continue }
    (low, high) = if value_at(@y, from) <= value_at(@y, to) { (from, to) } else { (to, from) }
    pieces.push(Piece { curve: self, low, high })
  }

  pieces
}

// These two look at the whole curve's control points, which have no rounding error to hide a side.
pub fn Piece.may_go_below(self, height: F64) -> Bool { @curve.y.any(y => y < height) }

pub fn Piece.may_go_above(self, height: F64) -> Bool { @curve.y.any(y => y > height) }

pub fn Piece.bottom(self) -> Point { (value_at(@curve.x, @low), value_at(@curve.y, @low)) }

pub fn Piece.top(self) -> Point { (value_at(@curve.x, @high), value_at(@curve.y, @high)) }

// Returns where the piece crosses a height that's between its bottom and its top.
pub fn Piece.x_at(self, y: F64) -> F64 {
  var below = @low, above = @high
  for _ in 0..53 {  // An F64 has 53 bits.
    middle = (below + above) / 2.0
    if value_at(@curve.y, middle) < y { below = middle } else { above = middle }
  }

  value_at(@curve.x, above)
}

fn third_of_the_way(from: Point, to: Point) -> Point {
  (from.0 + (to.0 - from.0) / 3.0, from.1 + (to.1 - from.1) / 3.0)
}

fn value_at(cubic: Cubic, t: F64) -> F64 {
  (a, b, c) = (mix(cubic[0], cubic[1], t), mix(cubic[1], cubic[2], t), mix(cubic[2], cubic[3], t))
  mix(mix(a, b, t), mix(b, c, t), t)
}

fn mix(from: F64, to: F64, t: F64) -> F64 { from + (to - from) * t }

// Returns the parameters between 0 and 1 at which the derivative is zero.
fn turning_points(cubic: Cubic) -> List<F64> {
  (start, middle, end) = (cubic[1] - cubic[0], cubic[2] - cubic[1], cubic[3] - cubic[2])
  (a, b, c) = (start - 2.0 * middle + end, 2.0 * (middle - start), start)

  // This form of the quadratic formula stays accurate when `a` is almost zero, as it is for a
  // quadratic curve. A root that doesn't exist is infinite or NaN, and fails the range test.
  q = -(b + (b * b - 4.0 * a * c).sqrt().copysign(b)) / 2.0
  [q / a, c / q].filter(t => 0.0 < t < 1.0)
}
