test "the bounds fit the curve, and not its control points" {
  bowl = Contour { start: (10.0, 0.0), segments: [:quadratic((110.0, 50.0), (10.0, 100.0))] }
  expect Shape.from_outline("D", [bowl]).bounds
    == Bounds { left: 10, right: 60, bottom: 0, top: 100 }

  arch = Contour { start: (0.0, 0.0), segments: [:cubic((0.0, 80.0), (50.0, 80.0), (50.0, 0.0))] }
  expect Shape.from_outline("n", [arch]).bounds == Bounds { left: 0, right: 50, bottom: 0, top: 60 }
}

test "the bounds are rounded outward" {
  triangle = Contour.polygon([(-0.5, -0.25), (9.1, 0.0), (4.0, 7.5)])
  expect Shape.from_outline("A", [triangle]).bounds
    == Bounds { left: -1, right: 10, bottom: -1, top: 8 }
}

test "a stray point isn't ink" {
  triangle = Contour.polygon([(0.0, 0.0), (9.0, 0.0), (4.0, 7.0)])
  anchor = Contour { start: (500.0, 500.0), segments: [] }
  expect Shape.from_outline("A", [triangle, anchor]).bounds.right == 9
}

test "a shape with no ink is refused" {
  expect Shape.from_outline("space", []) fails :blank("space")
  expect Shape.from_outline("space", [Contour.polygon([])]) fails :blank("space")
  level = Contour.polygon([(0.0, 5.0), (9.0, 5.0)])
  expect Shape.from_outline("level", [level]) fails :blank("level")
}

test "a coordinate that's too large or isn't a number is refused" {
  bad = each(F64.nan(), F64.infinity(), -100_000_001.0)
  point = each((bad, 1.0), (1.0, bad))
  segment: Segment =
    each(:line(point), :quadratic(point, (5.0, 5.0)), :cubic((5.0, 5.0), point, (5.0, 5.0)))

  contour = Contour { start: (0.0, 0.0), segments: [segment] }
  expect Shape.from_outline("x", [contour]) fails :out_of_range("x")
}

test "any outline makes a shape or is refused" (contours: List<Contour>) {
  shape = Shape.from_outline("x", contours) catch _ { return }
  expect shape.bounds.left <= shape.bounds.right and shape.bounds.bottom < shape.bounds.top
}
