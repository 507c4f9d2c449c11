test "a line is one piece, whichever way it's drawn" {
  (from, to) = each(((0.0, 0.0), (30.0, 60.0)), ((30.0, 60.0), (0.0, 0.0)))
  [piece] = Curve.line(from, to).pieces() else panic("not one piece")
  expect piece.bottom() == (0.0, 0.0) and piece.top() == (30.0, 60.0)
  expect piece.x_at(20.0).is_near(10.0, slack)
}

expect Curve.line((0.0, 5.0), (30.0, 5.0)).pieces().is_empty()

test "a bowl is cut where it bulges most" {
  pieces = Curve.quadratic((0.0, 0.0), (100.0, 50.0), (0.0, 100.0)).pieces()
  expect pieces.size == 2
  expect pieces[0].top().0.is_near(50.0, slack) and pieces[0].top().1.is_near(50.0, slack)
}

test "a piece never turns back" (xs: [i8; 4], ys: [i8; 4]) {
  curve = Curve { x: cubic_of(xs), y: cubic_of(ys) }
  for piece in curve.pieces() {
    direction = (piece.top().0 - piece.bottom().0).sign()
    for i in 0..20 {
      from = mix(piece.low, piece.high, F64(i) / 20.0)
      to = mix(piece.low, piece.high, F64(i + 1) / 20.0)
      expect value_at(curve.y, to) - value_at(curve.y, from) > -slack
      expect (value_at(curve.x, to) - value_at(curve.x, from)) * direction > -slack
    }
  }
}

fn cubic_of(values: [i8; 4]) -> Cubic {
  [F64(values[0]), F64(values[1]), F64(values[2]), F64(values[3])]
}
