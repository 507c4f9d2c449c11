// Margins that are raised so that no ink is cut off, and the distances that stay as they were.

import spacing { Distances, Group, Options, Pair, SpacingError, Table }
import /src/samples { polygon }
import ./small_font { gets, margins, pair, row, shapes }

const names: List<Text> = ["n", ".", "l", "H", "0", "T", "7"]

fn capitals() -> Group { Group.with_reference(["H", "T"], pair("H H", 160)) }

fn font(least_margin: Int?, groups: [Group] = [], fixed: [Pair] = []) -> Distances {
  options = Options { clearance: 40, step: 10, groups, fixed, least_margin }
  Distances.measure(shapes().filter(shape => names.has(shape.name)), pair("n n", 100), options)
}

fn correction(distances: Distances, names_of_pair: Str, tolerance: Int = 0) -> Int? {
  Pair { first, second, .. } = pair(names_of_pair, 0)
  Table.condense(distances, tolerance).correction(first, second)
}

test "a least margin that every margin meets changes nothing" {
  distances = font(each(none, some(-40), some(-32)))
  expect margins(distances, "T") == (-32, -32) and margins(distances, "7") == (-32, 50)
  expect margins(distances, each("n", ".", "l", "H", "0")) == (50, 50)

  (table, before) = (Table.condense(distances, 0), Table.condense(font(none), 0))
  expect table.corrections() == before.corrections() and table.exceptions() == before.exceptions()
  for first in names {
    for second in names {
      expect distances.distance(first, second) == font(none).distance(first, second)
      expect table.place([first, second]) == before.place([first, second])
    }
  }
}

test "only a smaller margin is raised, and the corrections take up the difference" {
  expect margins(font(0), "T") == (0, 0) and margins(font(0), "7") == (0, 50)
  expect margins(font(0), "n") == (50, 50)
  expect gets(font(0), "T n", 15) and correction(font(0), "T n") == -35
  expect gets(font(0), "T .", -80) and correction(font(0), "T .") == -130
  expect gets(font(0), "T T", 40) and correction(font(0), "T T") == 40
}

test "a row starts at its first shape's raised margin" {
  expect row(font(0), "T n") == [0, 535] and row(font(0), "n T") == [50, 465]
  expect row(font(0), "T . T") == [0, 440, 560]
}

test "a negative least margin allows some overhang, and may save a correction" {
  expect margins(font(-10), "T") == (-10, -10)
  expect gets(font(-10), "T l", 40)
  expect correction(font(none), "T l") == 22 and correction(font(-10), "T l") == 0
}

test "the reference keeps its distance when its own margins are raised" {
  for name in names { expect margins(font(60), name) == (60, 60) }
  expect gets(font(60), "n n", 100, each(0, 1000)) and correction(font(60), "n n") == -20
  expect gets(font(60), "T n", 15) and correction(font(60), "T n") == -105
  expect row(font(60), "n T") == [60, 475]
}

test "a fixed pair keeps its distance, at any tolerance" {
  (distances, tolerance) = (font(0, fixed: [pair("T n", 5)]), each(0, 1000))
  expect gets(distances, "T n", 5, tolerance) and correction(distances, "T n", tolerance) == -45
}

test "a pair from two groups doesn't follow its raised margins" {
  distances = font(70, [capitals()])
  expect margins(distances, "H") == (80, 80) and margins(distances, each("T", "n")) == (70, 70)
  expect gets(distances, "H H", 160) and gets(distances, "T H", 77)
  expect gets(distances, "H n", 130) and gets(distances, "T n", 44)
  expect row(distances, "T H n") == [70, 667, 1297]
}

test "shapes that share no height don't follow their raised margins" {
  quote = polygon("'", [(0, 440), (70, 440), (70, 640), (0, 640)])
  options = Options { clearance: 40, step: 10, least_margin: 60 }
  distances = Distances.measure(shapes() + [quote], pair("n n", 100), options)
  expect gets(distances, ". '", 100) and correction(distances, ". '") == -20
}

test "a pair with a figure gets the sum of its raised margins" {
  groups = [capitals(), Group.with_width(["0"], 560)]
  (before, after, both) = (font(none, groups), font(0, groups), each("0 T", "T 0"))
  expect margins(before, "T") == (-3, -3) and margins(after, "T") == (0, 0)
  expect margins(after, "0") == (60, 60)
  expect gets(before, both, 57) and gets(after, both, 60) and correction(after, both) == 0
  expect row(after, "0 T") == [60, 560]
}

test "a figure's margins come from those that weren't raised" {
  // From 0 and 50, they would be 35 and 85.
  expect margins(font(0, [Group.with_width(["7"], 560)]), "7") == (19, 101)
}

fn figures(width: Int) -> Group { Group.with_width(["0", "7"], width) }

fn space(width: Int) -> Group { Group.with_width([], width, blanks: ["space"]) }

test "a width that would leave a margin too small is refused, with the least that would do" {
  // At 560, the 7 has 19 and 101.
  expect row(font(19, [figures(560)]), "7 0 7") == [19, 620, 1139]
  expect font(20, [capitals(), figures(each(0, 560, 561))]) fails :too_narrow_for_margin(1, 562)

  wider = font(20, [figures(562)])
  expect margins(wider, "7") == (20, 102)
  expect row(wider, "7 0 7", each(0, 1000)) == [20, 562 + 61, 2 * 562 + 20]
}

test "a width that's too narrow for the clearance too is refused for the one that needs more" {
  // The clearance needs 521, where the 7 has -1 on its left.
  expect font(each(-100, -1), [figures(400)]) fails :too_narrow(0, 521)
  expect font(0, [figures(400)]) fails :too_narrow_for_margin(0, 522)
  expect "{SpacingError.too_narrow_for_margin(0, 522)}"
    == "groups[0] would break the least margin, which needs a width of at least 522"
}

test "a blank keeps all its width on its right, at any least margin" {
  distances = font(each(none, some(-10), some(0), some(10)), [space(250)])
  expect margins(distances, "space") == (0, 250)
  expect row(distances, "n space n") == [50, 500, 800]
  expect row(distances, "space n") == [0, 300] and row(distances, "space space n") == [0, 250, 550]
}

test "a blank may have no width, and so may an empty group" {
  distances = font(each(-10, 0, 1, 10), [space(0)])
  expect margins(distances, "space") == (0, 0) and row(distances, "n space n") == [50, 500, 550]
  expect font(10, [Group.with_width([], 0)]) succeeds
}

test "a least margin may be ten million from zero" {
  expect margins(font(-10_000_000), "T") == (-32, -32)
  expect margins(font(10_000_000), "T") == (10_000_000, 10_000_000)
  expect row(font(10_000_000), "T n") == [10_000_000, 10_000_535]
}
