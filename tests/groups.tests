// Small letters, capitals, figures and a space, set in one table.

import spacing { Distances, Group, Options, Pair, SpacingError, Table }
import /src/samples { polygon }
import ./small_font { box, capitals, figures, gets, margins, pair, row, settings, shapes, space }

fn font(groups: [Group] = [capitals(), figures(), space()], fixed: [Pair] = []) -> Distances {
  Distances.measure(shapes(), pair("n n", 100), Options { ..settings, groups, fixed })
}

test "capitals get the margins and distances of their own reference" {
  expect margins(font(), each("n", "l")) == (50, 50)
  expect margins(font(), each("H", "I")) == (80, 80)
  expect margins(font(), "T") == (-3, -3) and margins(font([]), "T") == (-32, -32)
  expect gets(font(), "l l", 100) and gets(font(), "H I", 160)
  expect gets(font(), "T H", 77) and gets(font(), "T T", 40)
}

test "identical edges from two groups share no class" {
  table = Table.condense(font(), 0)
  classes = each(table.left_classes(), table.right_classes())
  expect not classes.any(class => class.has("l") and class.has("I"))
  expect classes.has(["I", "H"])
}

test "a pair from two groups moves by as much as its facing margins do" {
  expect gets(font(), each("H n", "n H", "l H"), 130)
  expect gets(font(), "T n", 44) and gets(font([]), "T n", 15)
  expect gets(font(), "T .", -51) and gets(font([]), "T .", -80)
}

test "a pair from two groups starts from its distance before the clearance" {
  // Equal white would give it 18, and the T's margin grows by 29.
  expect gets(font(), "T l", 47) and gets(font([]), "T l", 40)
}

test "a fixed distance spreads only to pairs from the same two groups, in that order" {
  one = font(fixed: [pair("H n", 200)])
  expect gets(one, "I n", 200) and gets(one, "l n", 100)

  both = font(fixed: [pair("H n", 200), pair("l n", 90)])
  expect gets(both, "I n", 200) and gets(both, "l n", 90)

  stems = font(fixed: [pair("H l", 200)])
  expect gets(stems, "I l", 200) and gets(stems, "l H", 130)
}

test "a group's reference counts as a fixed distance" {
  expect gets(font([capitals(pair("T H", 300))]), "T I", 300, tolerance: 1000)
  expect font(fixed: [pair("I I", 150)]) fails :conflict(pair("H H", 160), pair("I I", 150))
  expect font([capitals(pair("H H", 39))]) fails :too_close(pair("H H", 39), 40)
}

test "a figure's margins and bounds add up to the set width" {
  expect margins(font(), "0") == (60, 60)
  expect margins(font(), "1") == (239, 240)
  expect margins(font(), "7") == (19, 101)
}

test "a row of figures falls into cells, at any tolerance" {
  tolerance = each(0, 1000)
  expect row(font(), "1 7 1", tolerance) == [239, 579, 1359]
  expect row(font(), "0 0 7", tolerance) == [60, 620, 1139]
}

test "a pair with a figure gets its facing margins, or what the clearance needs, at any tolerance" {
  tolerance = each(0, 1000)
  expect gets(font(), ". 7", 69, tolerance) and gets(font([]), ". 7", -80)
  expect gets(font(), "0 T", 57, tolerance)
  expect gets(font(), "T 7", 40, tolerance)
  expect Table.condense(font(), tolerance).correction("T", "7") == 24
  expect row(font(), "1 . 7", tolerance) == [239, 610, 769]
}

test "a width that would break the clearance is refused, with the least that would do" {
  expect font([capitals(), figures(each(0, 400, 519, 520))]) fails :too_narrow(1, 521)

  tight = font([capitals(), figures(521)])
  expect margins(tight, "0") == (40, 41) and margins(tight, "7") == (-1, 82)
  expect gets(tight, "0 7", 40)
}

test "the least width is found even where a unit of width adds two to a pair, or nothing" {
  // `8 7` gets 37 at a width of 519, 39 at 520 and 521, and 41 at 522.
  groups = [Group.with_width(["8", "7"], each(518..522))]
  options = Options { clearance: each(40, 41), step: 10, groups }
  with_eight = shapes() + [box("8", 441, 640)]
  expect Distances.measure(with_eight, pair("n n", 100), options) fails :too_narrow(0, 522)
}

test "a figure doesn't take the correction that another of its class needs, at any tolerance" {
  narrow = font([capitals(), Group.with_width(["0", "1"], 480)])
  expect Table.condense(narrow, 1000).left_classes().has(["0", "1"])
  expect gets(narrow, "T 0", 40, tolerance: 1000) and gets(narrow, "T 1", 196, tolerance: 1000)
}

test "a width may be less than a shape's own margins and bounds" {
  // The difference is -19, so the left margin loses 10 and the right one 9.
  expect margins(font([Group.with_width(["1"], 162)]), "1") == (40, 41)
}

test "figures from two groups may need more than their margins" {
  groups = [Group.with_width(["0"], 480), Group.with_width(["7"], 480), Group.with_width([], 0)]
  expect margins(font(groups), "0") == (20, 20) and margins(font(groups), "7") == (-21, 61)
  expect gets(font(groups), "0 7", 40, tolerance: 1000)
}

test "a pair with a figure can't be fixed" {
  // The first of these is the distance that the pair has anyway.
  fixed = each(pair("7 .", 151), pair(". 7", 151), pair("1 1", 500), pair("0 H", -5))
  expect font(fixed: [fixed]) fails :has_set_width(fixed)
}

test "a space has all its width on its right, and stands in rows like any shape" {
  expect margins(font(), "space") == (0, 250)
  expect gets(font(), "n space", 50, tolerance: 1000) and gets(font(), "space space", 250)
  expect row(font(), "n space H") == [50, 500, 830]
  expect row(font(), "n space space n") == [50, 500, 750, 1050]
  expect row(font(), "space n") == [0, 300]
}

test "ink keeps the clearance across a space" {
  expect row(font([capitals(), figures(), space(10)]), "T space T") == [-3, 514, 557]
  expect row(font([capitals(), space(0)]), "T space space T") == [-3, 514, 514, 557]
}

test "blanks fall into the cells of their group, and are in its classes" {
  distances = font([space(), Group.with_width(["7", "1"], 560, blanks: ["gap", "pad"])])
  expect row(distances, "1 gap pad 7", tolerance: 1000) == [239, 560, 1120, 1699]

  table = Table.condense(distances, 0)
  classes = each(table.left_classes(), table.right_classes())
  expect classes[classes.size - 2..] == [["space"], ["gap", "pad"]]
}

test "a blank needs a name of its own, and can't be in a fixed pair or a reference" {
  expect font([Group.with_width([], 250, blanks: ["n"])]) fails :duplicate_name("n")
  expect font([space(), space(10)]) fails :listed_twice("space")
  expect font([Group.with_width([], 9, blanks: ["gap", "gap"])]) fails :listed_twice("gap")
  expect font([Group.with_width(["space"], 9), space()]) fails :unknown_shape("space")

  fixed = pair(each("n space", "space n", "space space"), 50)
  expect font(fixed: [fixed]) fails :has_set_width(fixed)

  reference = pair("H space", 160)
  expect font([capitals(reference), space()]) fails :outside_group(reference)
  options = Options { clearance: 40, groups: [space()] }
  expect Distances.measure(shapes(), reference, options) fails :outside_group(reference)
}

test "a group's names have to be known, and listed once" {
  reference = pair("H H", 160)
  expect font([Group.with_reference(["H", "I", "T", "Q"], reference)]) fails :unknown_shape("Q")
  expect font([Group.with_reference(["H", "I", "I"], reference)]) fails :listed_twice("I")
  stems = Group.with_reference(["l", "I"], pair("l l", 90))
  expect font([capitals(), stems]) fails :listed_twice("I")
  expect font([capitals(), Group.with_width(["0", "1", "7", "I"], 560)]) fails :listed_twice("I")
}

test "a reference can't have a shape from outside its group" {
  outside = pair(each("H n", "n H", "H Q"), 160)
  expect font([capitals(outside)]) fails :outside_group(outside)

  with_n = Group.with_reference(["H", "I", "T", "n"], pair("H H", 160))
  expect font([with_n]) fails :outside_group(pair("n n", 100))
  expect font([Group.with_width(["n"], 560)]) fails :outside_group(pair("n n", 100))

  borrower = Group.with_reference(["l"], pair("l I", 90))
  expect font([capitals(), borrower]) fails :outside_group(pair("l I", 90))
}

test "a refusal names the shape or the pair" {
  expect "{SpacingError.listed_twice("I")}" == `"I" is listed more than once in the groups`
  expect "{SpacingError.outside_group(pair("H n", 160))}"
    == `the reference "H" and "n" at 160 has a shape from outside its group`
  expect "{SpacingError.has_set_width(pair("7 .", 151))}"
    == `"7" and "." at 151 can't be fixed, since one of them has a set width`
  expect "{SpacingError.too_narrow(1, 521)}"
    == "groups[1] would break the clearance, which needs a width of at least 521"
}

test "the widest shapes and cells overflow nothing" {
  (low, high) = (-10_000_000, 10_000_000)
  giants = [
    polygon("/", [(low, low), (low + 1, low), (high, high)]),
    polygon("x", [(low, low), (high, low), (high, high), (low, high)]),
    polygon("y", [(low, low), (high, low), (high, high), (low, high)]),
  ]

  reference = pair("x x", 40_000_000)
  options = Options { clearance: 20_000_000, step: 5000, depth: each(0, 20_000_000) }
  slash = Group.with_reference(["/"], pair("/ /", each(20_000_000, 40_000_000)))
  narrow = Options { ..options, groups: [slash, Group.with_width(["y"], 0)] }
  expect Distances.measure(giants, reference, narrow) fails :too_narrow(1, 40_000_000)

  wide = Options { ..options, groups: [slash, Group.with_width(["y"], 1 << 50, blanks: ["space"])] }
  expect row(Distances.measure(giants, reference, wide), "y space y") == [1 << 49, 1 << 50, 5 << 49]
}

// Trying every pair of these would take this far past its time limit.
test "the least width is found for fifty thousand shapes" {
  many = List.filled_by(50_000, i => box("#{i}", 1 + i, 10))
  groups = [Group.with_width(many.map(shape => shape.name), 0)]
  options = Options { ..settings, groups }
  expect Distances.measure(shapes() + many, pair("n n", 100), options) fails :too_narrow(0, 50_040)
}
