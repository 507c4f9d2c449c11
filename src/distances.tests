import ./samples { letters, polygon }
import ./shapes { Contour, Segment }
import ./units { Distance }
import ./white { Eye }

const stems = Pair { first: "H", second: "H", distance: 180 }

fn distance(distances: Distances, pair: Str) -> Int {
  distances.distance(pair[..1], pair[1..]) else panic("both shapes were measured")
}

test "flat edges get the reference's distance, and open ones come closer" {
  distances = Distances.measure(letters(), stems, Options { clearance: 0 })
  expect distance(distances, each("HH", "HI", "IH", "IL")) == 180
  expect distance(distances, "HO") > distance(distances, "OO")
  expect 180 > distance(distances, "HO") > distance(distances, "HA") > distance(distances, "AV")
  expect distance(distances, "AV") < 0 and distance(distances, "T.") < 0
}

test "a pair of slopes is spaced by the white between them" {
  // Their sides are 240 apart when their bounds touch. Taking each band's outermost ink, to a whole
  // unit, makes that 235 or 236.
  distances = Distances.measure(letters(), stems, Options { clearance: 0 })
  expect distance(distances, "AV") == 180 - 235
}

test "a pair and its mirror image get the same distance" {
  distances = Distances.measure(letters(), stems, Options { clearance: 20 })
  (a, b) = (each("H", "A", "V", "T", "O", "."), each("H", "A", "V", "T", "O", "."))
  expect distances.distance(a, b) == distances.distance(b, a)
}

test "the clearance holds apart two feet that the white would let touch" {
  tight = Pair { first: "H", second: "H", distance: 100 }
  expect distance(Distances.measure(letters(), tight, Options { clearance: 0 }), "LA") == 0
  expect distance(Distances.measure(letters(), tight, Options { clearance: 45 }), "LA") == 45
}

test "shapes that share no height are set as far apart as two stems" {
  expect distance(Distances.measure(letters(), stems, Options { clearance: 0 }), ".'") == 180
}

test "with no depth, every pair's bounds are equally far apart" {
  distances = Distances.measure(letters(), stems, Options { clearance: 0, depth: 0 })
  expect distance(distances, each("AV", "LT", "OO")) == 180
}

test "the standard is the white between the reference's first shape and then its second" {
  // The open side of the L faces the H, and its twin differs from it by one unit.
  twin = polygon("Ⅼ", [(0, 0), (400, 0), (400, 80), (80, 80), (80, 320), (79, 640), (0, 640)])
  reference = Pair { first: "L", second: "H", distance: 97 }
  distances = Distances.measure(letters() + [twin], reference, Options { clearance: 0 })
  expect distances.distance("Ⅼ", "H") == 97
  expect distance(distances, "HL") == 180
}

test "the clearance holds across two whole bands, however high the caller makes them" {
  // The period is 90 high, and the quote starts at 440.
  (step, closest) = each(
    (10, none),
    (220, none),
    (221, some(30)),
    (440, some(30)),
    (441, some(30)),
    (5000, some(30)),
  )
  fixed = [Pair { first: ".", second: "'", distance: -500 }]
  _ = Distances.measure(letters(), stems, Options { clearance: 30, fixed, step }) catch e {
    expect e is :too_close(_, least) and least == closest
    return
  }

  expect closest is none
}

test "the defaults come from the lowest and highest ink of both reference shapes" {
  (first, second) = each((".", "'"), ("'", "."), (".", "H"), ("H", "."), ("'", "H"), ("H", "'"))
  reference = Pair { first, second, distance: 180 }
  expect Distances.measure(letters(), reference, Options { clearance: 0 }).catalog.grouping.main.eye
    == Eye { step: 10, depth: 120, body_start: 0, body_end: 64 }
}

test "names have to be known, and used once" {
  options = Options { clearance: 0 }
  expect Distances.measure([], stems, options) fails :unknown_shape("H")
  expect Distances.measure(letters(), Pair { ..stems, second: "?" }, options) fails :unknown_shape(
    "?"
  )
  twice = letters() + [polygon("A", [(0, 0), (9, 0), (0, 9)])]
  expect Distances.measure(twice, stems, options) fails :duplicate_name("A")
  expect Distances.measure(letters(), stems, options).distance("H", "?") is none
}

fn fixing(pairs: [(Str, Distance)]) -> Distances {
  fixed = pairs.map(((pair, distance)) => Pair { first: pair[..1], second: pair[1..], distance })
  Distances.measure(letters(), stems, Options { clearance: 30, fixed })
}

test "a fixed distance holds for that pair and for pairs with the same facing edges" {
  distances = fixing([("OH", 77)])
  expect distance(distances, each("OH", "OI", "OL")) == 77
  other = each("HO", "OO", "OT", "HH")
  expect distance(distances, other) == distance(fixing([]), other)
}

test "a fixed distance holds for the same outline drawn backward" {
  // The right edge levels off for a moment at a height of 50, which is the line between two bands.
  [a, b, c, d] = [(0.0, 26.2), (100.0, 97.6), (200.0, -45.2), (300.0, 240.4)]
  corner = Segment.line((0.0, 240.4))
  shapes = letters() + [
    Shape.from_outline("f", [Contour { start: a, segments: [:cubic(b, c, d), corner] }]),
    Shape.from_outline("b", [Contour { start: d, segments: [:cubic(c, b, a), corner] }]),
  ]

  fixed = [Pair { first: "f", second: "H", distance: 77 }]
  expect distance(Distances.measure(shapes, stems, Options { clearance: 30, fixed }), "bH") == 77
}

test "a fixed distance may reach the clearance, but not pass it" {
  expect distance(fixing([("LA", 30)]), "LA") == 30
  expect fixing([("LA", 29)]) fails :too_close(Pair { first: "L", second: "A", distance: 29 }, 30)
  expect Distances.measure(letters(), stems, Options { clearance: 181 }) fails :too_close(
    stems,
    181,
  )
}

expect distance(fixing([(".'", -500)]), ".'") == -500

test "two distances for the same facing edges have to agree" {
  expect distance(fixing([("OH", 77), ("OI", 77), ("II", 180)]), "OH") == 77
  expect fixing([("OH", 77), ("OI", 78)]) fails :conflict(
    Pair { second: "H", .. },
    Pair { second: "I", .. },
  )
  expect fixing([("II", 170)]) fails :conflict(stems, Pair { distance: 170, .. })
}

expect fixing([(each("?H", "H?"), 77)]) fails :unknown_shape("?")

test "a refusal says what's wrong" {
  expect "{SpacingError.too_close(stems, 200)}"
    == `"H" and "H" at 180 would break the clearance, which needs at least 200`
}
