import ./samples { letters, polygon }

const stems = Pair { first: "H", second: "H", distance: 180 }

fn distance(distances: Distances, pair: Str) -> Int {
  distances.distance(pair[..1], pair[1..]) else panic("both shapes were measured")
}

test "flat edges get the reference's distance, and open ones come closer" {
  distances = Distances.measure(letters(), stems, Options { clearance: 0 })
  expect distance(distances, each("HH", "HI", "IH", "IL")) == 180
  expect distance(distances, "HO") > distance(distances, "OO")
  expect 180 > distance(distances, "HO") > distance(distances, "HA") > distance(distances, "AV")
  expect distance(distances, "AV") < 0 and distance(distances, "T.") < 0
}

test "a pair of slopes is spaced by the white between them" {
  // Their sides are 240 apart when their bounds touch. Taking each band's outermost ink, to a whole
  // unit, makes that 235 or 236.
  distances = Distances.measure(letters(), stems, Options { clearance: 0 })
  expect distance(distances, "AV") == 180 - 235
}

test "a pair and its mirror image get the same distance" {
  distances = Distances.measure(letters(), stems, Options { clearance: 20 })
  (a, b) = (each("H", "A", "V", "T", "O", "."), each("H", "A", "V", "T", "O", "."))
  expect distances.distance(a, b) == distances.distance(b, a)
}

test "the clearance holds apart two feet that the white would let touch" {
  tight = Pair { first: "H", second: "H", distance: 100 }
  expect distance(Distances.measure(letters(), tight, Options { clearance: 0 }), "LA") == 0
  expect distance(Distances.measure(letters(), tight, Options { clearance: 45 }), "LA") == 45
}

test "shapes that share no height are set as far apart as two stems" {
  expect distance(Distances.measure(letters(), stems, Options { clearance: 0 }), ".'") == 180
}

test "with no depth, every pair's bounds are equally far apart" {
  distances = Distances.measure(letters(), stems, Options { clearance: 0, depth: 0 })
  expect distance(distances, each("AV", "LT", "OO")) == 180
}

test "names have to be known, and used once" {
  options = Options { clearance: 0 }
  expect Distances.measure([], stems, options) fails :unknown_shape("H")
  expect Distances.measure(letters(), Pair { ..stems, second: "?" }, options) fails :unknown_shape(
    "?"
  )
  twice = letters() + [polygon("A", [(0, 0), (9, 0), (0, 9)])]
  expect Distances.measure(twice, stems, options) fails :duplicate_name("A")
  expect Distances.measure(letters(), stems, options).distance("H", "?") is none
}
