// Margins that are raised so that no ink is cut off, and the distances that stay as they were.

import spacing { Distances, Group, Options, Pair, SpacingError, Table }
import /src/samples { polygon }
import ./small_font { box, capitals, figures, gets, margins, pair, row, settings, shapes, space }

fn font(least_margin: Int?, groups: [Group] = [], fixed: [Pair] = []) -> Distances {
  Distances.measure(shapes(), pair("n n", 100), Options { ..settings, groups, fixed, least_margin })
}

fn names() -> List<Text> { shapes().map(shape => shape.name) }

fn correction(distances: Distances, names_of_pair: Str, tolerance: Int = 0) -> Int? {
  Pair { first, second, .. } = pair(names_of_pair, 0)
  Table.condense(distances, tolerance).correction(first, second)
}

test "a least margin that every margin meets changes nothing" {
  distances = font(each(none, some(-40), some(-32)))
  expect margins(distances, "T") == (-32, -32) and margins(distances, "7") == (-32, 50)
  expect margins(distances, each("n", ".", "l", "H", "0")) == (50, 50)

  (table, before) = (Table.condense(distances, 0), Table.condense(font(none), 0))
  expect table.corrections() == before.corrections() and table.exceptions() == before.exceptions()
  for first in names() {
    for second in names() {
      expect distances.distance(first, second) == font(none).distance(first, second)
      expect table.place([first, second]) == before.place([first, second])
    }
  }
}

test "only a smaller margin is raised, and the corrections take up the difference" {
  expect margins(font(0), "T") == (0, 0) and margins(font(0), "7") == (0, 50)
  expect margins(font(0), "n") == (50, 50)
  expect gets(font(0), "T n", 15) and correction(font(0), "T n") == -35
  expect gets(font(0), "T .", -80) and correction(font(0), "T .") == -130
  expect gets(font(0), "T T", 40) and correction(font(0), "T T") == 40
}

test "a row starts at its first shape's raised margin" {
  expect row(font(0), "T n") == [0, 535] and row(font(0), "n T") == [50, 465]
  expect row(font(0), "T . T") == [0, 440, 560]
}

test "a negative least margin allows some overhang, and may save a correction" {
  expect margins(font(-10), "T") == (-10, -10)
  expect gets(font(-10), "T l", 40)
  expect correction(font(none), "T l") == 22 and correction(font(-10), "T l") == 0
}

test "the reference keeps its distance when its own margins are raised" {
  for name in names() { expect margins(font(60), name) == (60, 60) }
  expect gets(font(60), "n n", 100, each(0, 1000)) and correction(font(60), "n n") == -20
  expect gets(font(60), "T n", 15) and correction(font(60), "T n") == -105
  expect row(font(60), "n T") == [60, 475]
}

test "a fixed pair keeps its distance, at any tolerance" {
  (distances, tolerance) = (font(0, fixed: [pair("T n", 5)]), each(0, 1000))
  expect gets(distances, "T n", 5, tolerance) and correction(distances, "T n", tolerance) == -45
}

test "a pair from two groups doesn't follow its raised margins" {
  distances = font(70, [capitals()])
  expect margins(distances, "H") == (80, 80) and margins(distances, each("T", "n")) == (70, 70)
  expect gets(distances, "H H", 160) and gets(distances, "T H", 77)
  expect gets(distances, "H n", 130) and gets(distances, "T n", 44)
  expect row(distances, "T H n") == [70, 667, 1297]
}

test "shapes that share no height don't follow their raised margins" {
  quote = polygon("'", [(0, 440), (70, 440), (70, 640), (0, 640)])
  options = Options { ..settings, least_margin: 60 }
  distances = Distances.measure(shapes() + [quote], pair("n n", 100), options)
  expect gets(distances, ". '", 100) and correction(distances, ". '") == -20
}

test "a pair with a figure gets the sum of its raised margins" {
  groups = [capitals(), Group.with_width(["0"], 560)]
  (before, after, both) = (font(none, groups), font(0, groups), each("0 T", "T 0"))
  expect margins(before, "T") == (-3, -3) and margins(after, "T") == (0, 0)
  expect margins(after, "0") == (60, 60)
  expect gets(before, both, 57) and gets(after, both, 60) and correction(after, both) == 0
  expect row(after, "0 T") == [60, 560]
}

test "a figure's margins come from those that weren't raised" {
  // From 0 and 50, they would be 35 and 85.
  expect margins(font(0, [Group.with_width(["7"], 560)]), "7") == (19, 101)
}

test "a figure slides within its cell, and its pairs use those margins" {
  // With no least margin, the 7 has 19 and 101.
  expect row(font(19, [figures(560)]), "7 0 7") == [19, 620, 1139]

  (distances, tolerance) = (font(40, [figures(560)]), each(0, 1000))
  expect margins(distances, "7") == (40, 80) and margins(distances, "0") == (60, 60)
  expect gets(distances, "0 7", 100, tolerance) and gets(distances, "7 0", 140, tolerance)
  expect gets(distances, "7 n", 130, tolerance)
  expect row(distances, "7 0 7", tolerance) == [40, 620, 1160]
}

test "a width is refused for the least margin only if the widest shape can't fit between two" {
  expect margins(font(40, [figures(520)]), each("0", "7")) == (40, 40)
  expect font(40, [capitals(), figures(each(0, 519))]) fails :too_narrow_for_margin(1, 520)
  expect font(40, [Group.with_width([".", "0", "l"], 100)]) fails :too_narrow_for_margin(0, 520)
  expect "{SpacingError.too_narrow_for_margin(0, 522)}"
    == "groups[0] would break the least margin, which needs a width of at least 522"
}

test "a width is refused for the clearance if the shapes are too close once they've slid" {
  expect font(0, [figures(each(400, 440, 518))]) fails :too_narrow(0, 519)
  expect gets(font(0, [figures(519)]), "0 7", 40)

  // The 7 has -1 on its left at this width, so it needn't slide.
  expect font(each(-100, -1), [figures(400)]) fails :too_narrow(0, 521)
}

test "the least margin is named if the clearance needs just as much" {
  expect font(20, [Group.with_width(["0"], 479)]) fails :too_narrow_for_margin(0, 480)
  expect font(19, [Group.with_width(["0"], each(477, 479))]) fails :too_narrow(0, 480)
}

test "with no clearance, a cell may be just as wide as its shapes" {
  options = Options { clearance: 0, step: 10, groups: [figures(440)], least_margin: 0 }
  distances = Distances.measure(shapes(), pair("n n", 100), options)
  expect margins(distances, each("0", "7")) == (0, 0) and row(distances, "7 0 7") == [0, 440, 880]
}

// Trying each width in turn would take this far past its time limit.
test "the least width is found where millions of units add nothing to a pair" {
  // Each hook has a bar at the top, and a stem at one end. Their open sides stay at the least
  // margin.
  (size, bar) = (9_000_000, 8_999_000)
  hooks = [
    box("n", 400, size),
    polygon("Γ", [(0, 0), (9, 0), (9, bar), (size, bar), (size, size), (0, size)]),
    polygon("7", [(size - 9, 0), (size, 0), (size, size), (0, size), (0, bar), (size - 9, bar)]),
  ]

  options = Options { clearance: 1, step: 10_000, least_margin: 0 }
  open = Distances.measure(hooks, pair("n n", 100), Options { ..options, least_margin: none })
  least = size + 50 - margins(open, "Γ").1 + 1
  expect least > size + 1_000_000

  narrow = Options { ..options, groups: [Group.with_width(["Γ", "7"], each(0, size, least - 1))] }
  expect Distances.measure(hooks, pair("n n", 100), narrow) fails :too_narrow(0, least)

  wide = Options { ..options, groups: [Group.with_width(["Γ", "7"], least)] }
  expect gets(Distances.measure(hooks, pair("n n", 100), wide), "Γ 7", 1)
}

test "a blank keeps all its width on its right, at any least margin" {
  distances = font(each(none, some(-10), some(0), some(10)), [space(250)])
  expect margins(distances, "space") == (0, 250)
  expect row(distances, "n space n") == [50, 500, 800]
  expect row(distances, "space n") == [0, 300] and row(distances, "space space n") == [0, 250, 550]
}

test "a blank may have no width, and so may an empty group" {
  distances = font(each(-10, 0, 1, 10), [space(0)])
  expect margins(distances, "space") == (0, 0) and row(distances, "n space n") == [50, 500, 550]
  expect font(10, [Group.with_width([], 0)]) succeeds
}

test "a least margin may be ten million from zero" {
  expect margins(font(-10_000_000), "T") == (-32, -32)
  expect margins(font(10_000_000), "T") == (10_000_000, 10_000_000)
  expect row(font(10_000_000), "T n") == [10_000_000, 10_000_535]
}

test "the widest cell and the furthest least margins overflow nothing" {
  (least, widest) = (each(-10_000_000, 10_000_000), Int.max_value())
  expect margins(font(least, [Group.with_width(["0"], widest)]), "0")
    == (widest / 2 - 220, widest / 2 - 219)
  expect font(10_000_000, [figures(0)]) fails :too_narrow_for_margin(0, 20_000_440)
  expect font(-10_000_000, [figures(0)]) fails :too_narrow(0, 521)
}
