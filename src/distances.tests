import ./samples { letters, polygon }

const stems = Pair { first: "H", second: "H", distance: 180 }

fn distance(distances: Distances, pair: Str) -> Int {
  distances.distance(pair[..1], pair[1..]) else panic("both shapes were measured")
}

test "flat edges get the reference's distance, and open ones come closer" {
  distances = Distances.measure(letters(), stems, Options { clearance: 0 })
  expect distance(distances, each("HH", "HI", "IH", "IL")) == 180
  expect distance(distances, "HO") > distance(distances, "OO")
  expect 180 > distance(distances, "HO") > distance(distances, "HA") > distance(distances, "AV")
  expect distance(distances, "AV") < 0 and distance(distances, "T.") < 0
}

test "a pair of slopes is spaced by the white between them" {
  // Their sides are 240 apart when their bounds touch. Taking each band's outermost ink, to a whole
  // unit, makes that 235 or 236.
  distances = Distances.measure(letters(), stems, Options { clearance: 0 })
  expect distance(distances, "AV") == 180 - 235
}

test "a pair and its mirror image get the same distance" {
  distances = Distances.measure(letters(), stems, Options { clearance: 20 })
  (a, b) = (each("H", "A", "V", "T", "O", "."), each("H", "A", "V", "T", "O", "."))
  expect distances.distance(a, b) == distances.distance(b, a)
}

test "the clearance holds apart two feet that the white would let touch" {
  tight = Pair { first: "H", second: "H", distance: 100 }
  expect distance(Distances.measure(letters(), tight, Options { clearance: 0 }), "LA") == 0
  expect distance(Distances.measure(letters(), tight, Options { clearance: 45 }), "LA") == 45
}

test "shapes that share no height are set as far apart as two stems" {
  expect distance(Distances.measure(letters(), stems, Options { clearance: 0 }), ".'") == 180
}

test "with no depth, every pair's bounds are equally far apart" {
  distances = Distances.measure(letters(), stems, Options { clearance: 0, depth: 0 })
  expect distance(distances, each("AV", "LT", "OO")) == 180
}

test "names have to be known, and used once" {
  options = Options { clearance: 0 }
  expect Distances.measure([], stems, options) fails :unknown_shape("H")
  expect Distances.measure(letters(), Pair { ..stems, second: "?" }, options) fails :unknown_shape(
    "?"
  )
  twice = letters() + [polygon("A", [(0, 0), (9, 0), (0, 9)])]
  expect Distances.measure(twice, stems, options) fails :duplicate_name("A")
  expect Distances.measure(letters(), stems, options).distance("H", "?") is none
}

fn fixing(pairs: [(Str, Distance)]) -> Distances {
  fixed = pairs.map(((pair, distance)) => Pair { first: pair[..1], second: pair[1..], distance })
  Distances.measure(letters(), stems, Options { clearance: 30, fixed })
}

test "a fixed distance holds for that pair and for pairs with the same facing edges" {
  distances = fixing([("OH", 77)])
  expect distance(distances, each("OH", "OI", "OL")) == 77
  other = each("HO", "OO", "OT", "HH")
  expect distance(distances, other) == distance(fixing([]), other)
}

test "a fixed distance may reach the clearance, but not pass it" {
  expect distance(fixing([("LA", 30)]), "LA") == 30
  expect fixing([("LA", 29)]) fails :too_close(Pair { first: "L", second: "A", distance: 29 }, 30)
  expect Distances.measure(letters(), stems, Options { clearance: 181 }) fails :too_close(
    stems,
    181,
  )
}

expect distance(fixing([(".'", -500)]), ".'") == -500

test "two distances for the same facing edges have to agree" {
  expect distance(fixing([("OH", 77), ("OI", 77), ("II", 180)]), "OH") == 77
  expect fixing([("OH", 77), ("OI", 78)]) fails :conflict(
    Pair { second: "H", .. },
    Pair { second: "I", .. },
  )
  expect fixing([("II", 170)]) fails :conflict(stems, Pair { distance: 170, .. })
}

expect fixing([(each("?H", "H?"), 77)]) fails :unknown_shape("?")

test "a refusal says what's wrong" {
  expect "{SpacingError.too_close(stems, 200)}"
    == `"H" and "H" at 180 would break the clearance, which needs at least 200`
}
