// The largest shapes and the smallest.

import spacing { Contour, Distances, Margins, Options, Pair, Point, Shape, Table }

test "the largest shapes and settings overflow nothing" {
  corners: List<Point> = [(-1e7, -1e7), (1e7, each(-1e7, 1e7)), (each(-1e7, 9e6), 1e7)]
  shapes = [Shape.from_outline("x", [Contour.polygon(corners)])]
  options = Options {
    clearance: each(0, 20_000_000),
    step: each(5000, 20_000_000),
    depth: each(0, 20_000_000),
  }

  distances =
    Distances.measure(shapes, Pair { first: "x", second: "x", distance: 40_000_000 }, options)
  expect Table.condense(distances, each(0, 20_000_000)).distance("x", "x") == 40_000_000
}

test "a pixel font whose gap is one pixel needs no correction between its stems" {
  shapes = [Shape.from_mask("l", 1, 7, (_, _) => true), Shape.from_mask("n", 4, 5, (_, _) => true)]
  reference = Pair { first: "n", second: "n", distance: 1 }
  table = Table.condense(Distances.measure(shapes, reference, Options { clearance: 1 }), 0)
  expect table.margins(each("l", "n")) == Margins { left: 1, right: 0 }
  expect table.corrections().is_empty() and table.exceptions().is_empty()
}
