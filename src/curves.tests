test "a line is one piece, whichever way it's drawn" {
  (from, to) = each(((0.0, 0.0), (30.0, 60.0)), ((30.0, 60.0), (0.0, 0.0)))
  [piece] = Curve.line(from, to).pieces() else panic("not one piece")
  expect piece.bottom() == (0.0, 0.0) and piece.top() == (30.0, 60.0)
  expect piece.x_at(20.0).is_near(10.0, slack)
}

expect Curve.line((0.0, 5.0), (30.0, 5.0)).pieces().is_empty()

test "a bowl is cut where it bulges most" {
  pieces = Curve.quadratic((0.0, 0.0), (100.0, 50.0), (0.0, 100.0)).pieces()
  expect pieces.size == 2
  expect pieces[0].top().0.is_near(50.0, slack) and pieces[0].top().1.is_near(50.0, slack)
}

test "the largest line is crossed as exactly as a small one" {
  [piece] = Curve.line((-1e7, -1e7), (1e7, 1e7)).pieces() else panic("not one piece")
  y = each(-9_999_999.0, 1.0, 1_234_567.0)
  expect piece.x_at(y).is_near(y, slack / 10.0)
}

test "a large curve is cut where it turns, however near its end that is" {
  // Its x is 10,000,000t² - 20t(1 - t), which dips to nearly -0.00001 when t is a millionth.
  (from, to) = each(((0.0, 0.0), (1e7, 1e7)), ((1e7, 1e7), (0.0, 0.0)))
  pieces = Curve.quadratic(from, (-10.0, 5e6), to).pieces()
  expect pieces.any(piece => piece.top().0.is_near(-1e-5, slack / 10.0))
}

test "a piece never turns back" (xs: [i8; 4], ys: [i8; 4]) {
  curve = Curve { x: cubic_of(xs), y: cubic_of(ys) }
  for piece in curve.pieces() {
    direction = (piece.top().0 - piece.bottom().0).sign()
    for i in 0..20 {
      from = mix(piece.low, piece.high, F64(i) / 20.0)
      to = mix(piece.low, piece.high, F64(i + 1) / 20.0)
      expect value_at(curve.y, to) - value_at(curve.y, from) > -slack
      expect (value_at(curve.x, to) - value_at(curve.x, from)) * direction > -slack
    }
  }
}

// Returns each piece's ends and where it crosses its middle height, in order of height.
fn landmarks(curve: Curve) -> List<(Point, Point, F64)> {
  curve.pieces()
    .map(
      piece => (piece.bottom(), piece.top(), piece.x_at((piece.bottom().1 + piece.top().1) / 2.0))
    )
    .sorted_by(mark => mark)
}

// Any difference at all could grow to a whole unit, where an edge is nearly level.
test "a curve is located in exactly the same place, whichever way it's drawn" (
  spots: [(i32, i32); 4],
  is_arch: Bool,
) {
  var p = spots.map(((x, y)) => (F64(x) / 251.0, F64(y) / 251.0))
  if is_arch { (p[2].1, p[3].1) = (p[1].1, p[0].1) }
  expect landmarks(Curve.line(p[0], p[3])) == landmarks(Curve.line(p[3], p[0]))
  expect landmarks(Curve.quadratic(p[0], p[1], p[3]))
    == landmarks(Curve.quadratic(p[3], p[1], p[0]))
  expect landmarks(Curve.cubic(p[0], p[1], p[2], p[3]))
    == landmarks(Curve.cubic(p[3], p[2], p[1], p[0]))
}

fn cubic_of(values: [i8; 4]) -> Cubic {
  [F64(values[0]), F64(values[1]), F64(values[2]), F64(values[3])]
}
