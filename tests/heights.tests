// Shapes that end just below where another begins, so that they share a band but no height.

import spacing { Distances, Exception, Group, Options, Pair, Shape, Table }
import /src/samples { polygon }
import ./small_font { box, font_of, gets, margins, pair, settings, tee }

fn period() -> Shape { box(".", 92, 92) }

fn comma() -> Shape { box(",", 92, 98) }

fn font(shapes: [Shape], fixed: [Pair] = []) -> Distances {
  font_of(shapes, Options { ..settings, fixed })
}

test "a period that ends at or below the foot of a T is spaced by their margins" {
  expect margins(font([tee(96)]), "T") == (-35, -35) and margins(font([period()]), ".") == (50, 50)
  expect gets(font([tee(each(96, 92)), period()]), each("T .", ". T"), 15)
}

test "one unit of shared height is enough to be spaced by the white between" {
  expect gets(font([tee(91), period()]), each("T .", ". T"), -80)
}

test "edges that are sampled the same but end at other heights share a class, and no distance" {
  distances = font([tee(96), period(), comma()])
  expect gets(distances, "T .", 15) and gets(distances, "T ,", -80)

  table = Table.condense(distances, 0)
  expect each(table.left_classes(), table.right_classes()).has([".", ","])
}

test "a fixed distance doesn't spread to a shape with another top" {
  distances = font([tee(96), period(), comma()], [pair("T .", 20)])
  expect gets(distances, "T .", 20) and gets(distances, "T ,", -80)
  expect gets(font([tee(96), period(), comma()], [pair("T .", 20), pair("T ,", 0)]), "T ,", 0)
}

test "shapes whose tops differ within a band are listed together, if they need the same" {
  // These share a class with the period, whose pair with the T gets the correction.
  stubs = [box("b", 92, 103), box("c", 92, 107)]
  fixed = [pair("T b", 20), pair("T c", 20)]
  expect Table.condense(font([tee(), period()] + stubs, fixed), 0).exceptions()
    == [Exception { first: ["T"], second: ["b", "c"], amount: 2 }]

  apart = [pair("T b", 20), pair("T c", 21)]
  expect Table.condense(font([tee(), period()] + stubs, apart), 0).exceptions() == [
    Exception { first: ["T"], second: ["b"], amount: 2 },
    Exception { first: ["T"], second: ["c"], amount: 3 },
  ]
}

test "the clearance still holds apart shapes that share no height" {
  inverted = polygon("L", [
    (0, 738),
    (520, 738),
    (520, 818),
    (300, 818),
    (300, 1378),
    (220, 1378),
    (220, 818),
    (0, 818),
  ])

  distances = font([tee(96), inverted])
  expect margins(distances, "L") == (-16, -16) and gets(distances, each("T L", "L T"), 40)
}

test "a reference pair that shares no height gives margins that add up to its distance" {
  (shapes, reference) = ([box("n", 400, 480), tee(96), period()], pair(each("T .", ". T"), 15))
  grouped = Options { ..settings, groups: [Group.with_reference(["T", "."], reference)] }
  distances = each(
    Distances.measure(shapes, reference, settings),
    Distances.measure(shapes, pair("n n", 100), grouped),
  )

  expect margins(distances, "T").1 + margins(distances, ".").0 == 15
}
