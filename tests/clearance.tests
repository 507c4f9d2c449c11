// Letters that come near each other at a corner, from below, or over a small one between them.

import spacing { Distances, Margins, Options, Pair, Shape, Table }
import /src/samples { letters, polygon, rectangle }
import ./small_font { gets }

fn mask(name: Str, rows: [Str]) -> Shape {
  Shape.from_mask(name, rows[0].size, rows.size, (column, row) => rows[row][column] == '#')
}

// Its bands are one pixel high.
fn pixel_font(fixed: [Pair] = []) -> Distances {
  shapes = [
    mask("H", ["#...#", "#...#", "#...#", "#####", "#...#", "#...#", "#...#"]),
    mask("O", [".###.", "#...#", "#...#", "#...#", "#...#", "#...#", ".###."]),
    mask("T", ["#####", "..#..", "..#..", "..#..", "..#..", "..#..", "..#.."]),
    mask(".", ["#"]),
  ]

  reference = Pair { first: "H", second: "H", distance: 1 }
  Distances.measure(shapes, reference, Options { clearance: 1, fixed })
}

// Its bands are 10 high, and the underside of the T's bar is at 560.
fn outline_font(fixed: [Pair] = []) -> Distances {
  shapes = letters().filter(shape => "HT.".contains(shape.name)) + [
    polygon("a", [(0, 0), (300, 0), (300, 560), (0, 560)]),
    polygon("b", [(0, 0), (300, 0), (300, 550), (0, 550)]),
  ]

  reference = Pair { first: "H", second: "H", distance: 120 }
  Distances.measure(shapes, reference, Options { clearance: 40, fixed })
}

test "the end of a T's bar doesn't meet an O's shoulder at a corner" {
  expect gets(pixel_font(), each("T O", "O T"), 1)
}

test "a period still tucks beneath a T, and the margins ignore the clearance" {
  expect gets(pixel_font(), each("T .", ". T"), -1)
  table = Table.condense(pixel_font(), 0)
  expect table.margins("T") == Margins { left: 0, right: -1 }
  expect table.margins("O") == Margins { left: 1, right: 0 }
}

test "a fixed distance at which two corners would meet is refused" {
  touching = Pair { first: "T", second: "O", distance: 0 }
  expect pixel_font([touching]) fails :too_close(touching, 1)
  expect pixel_font([Pair { ..touching, distance: 1 }]).distance("T", "O") == 1
}

test "a shape only slides beneath a T's bar if a whole band lies between them" {
  expect gets(outline_font(), each("T a", "a T"), 40)
  expect gets(outline_font(), each("T b", "b T"), 23)
}

test "the bars of two T's stay a pixel apart over a period, and the rest of the row follows" {
  table = Table.condense(pixel_font(), 0)
  expect table.place(["T", ".", "T", "H"]) == [0, 4, 6, 12]
  expect table.place(["T", ".", "T", ".", "T"]) == [0, 4, 6, 10, 12]
}

test "a row that's clear keeps the table's distances" {
  table = Table.condense(pixel_font(), 0)
  expect table.place(["H", ".", "H"]) == [1, 7, 9]
  expect table.place(["T", ".", "H"]) == [0, 4, 6]
  expect Table.condense(outline_font(), 0).place(["T", ".", ".", "T"]) == [-23, 397, 607, 597]
}

test "a row widens by just what the clearance needs, and the table doesn't" {
  table = Table.condense(outline_font(), 0)
  expect table.place(["T", ".", "T", "H"]) == [-23, 397, 537, 1097]
  expect table.distance(".", "T") == -100
}

test "in a row, the clearance comes before a fixed distance, however many shapes stand between" {
  font = outline_font([
    Pair { first: "T", second: ".", distance: -180 },
    Pair { first: ".", second: "T", distance: -180 },
  ])

  expect gets(font, each("T .", ". T"), -180)
  table = Table.condense(font, 0)
  expect table.place([".", "T"]) == [60, -30]
  expect table.place(["T", ".", ".", "T"]) == [-23, 317, 527, 537]
}

test "a shape can't jump clean over an earlier one at its own height" {
  fixed = [Pair { first: ".", second: "'", distance: -900 }]
  reference = Pair { first: "H", second: "H", distance: 120 }
  font = Distances.measure(letters(), reference, Options { clearance: 40, fixed })

  // The quote is 70 wide.
  expect Table.condense(font, 0).place(["'", ".", "'"]) is [first, _, last]
    and last - first == 70 + 40
}

// Looking back at every earlier shape would take this far past its time limit.
test "a roof holds off a stem, over a hundred thousand periods" {
  shapes = [
    mask("l", ["#", "#", "#"]),
    mask(".", ["#"]),
    polygon("‾", [(0, 2), (1_000_000, 2), (1_000_000, 3), (0, 3)]),
  ]

  fixed = [Pair { first: "‾", second: ".", distance: -1_000_000 }]
  reference = Pair { first: "l", second: "l", distance: 1 }
  table = Table.condense(Distances.measure(shapes, reference, Options { clearance: 1, fixed }), 0)
  var row = List<Str>.filled(100_002, ".")
  row[0] = "‾"
  row[100_001] = "l"
  offsets = table.place(row)
  expect offsets[100_000] - offsets[0] == 2 * 99_999
  expect offsets[100_001] - offsets[0] == 1_000_000 + 1
}

test "shapes at the lowest and highest coordinates are kept clear, in bands of one unit" {
  shapes = [
    polygon("_", [(0, -10_000_000), (9, -10_000_000), (9, -9_999_999), (0, -9_999_999)]),
    polygon("‾", [(0, 9_999_999), (9, 9_999_999), (9, 10_000_000), (0, 10_000_000)]),
  ]

  fixed = [
    Pair { first: "_", second: "‾", distance: -9 },
    Pair { first: "‾", second: "_", distance: -9 },
  ]
  reference = Pair { first: "_", second: "_", distance: 4 }
  table = Table.condense(Distances.measure(shapes, reference, Options { clearance: 3, fixed }), 0)
  expect table.place(["_", "‾", "_", "‾"]) == [2, 2, 14, 14]
}

// random/outlines.tests passes over ink that's on a band's line, so this one tries it.
test "a hairline on a band's line holds off a stem, or another hairline" {
  hair = each(2e-6, 5e-7, 1e-12)
  (bottom, top) = each((300.0, 300.0 + hair), (300.0 - hair, 300.0), (300.0 - hair, 300.0 + hair))
  stem = rectangle(0.0, 0.0, 100.0, 700.0)
  shapes = [
    Shape.from_outline("I", [stem]),
    Shape.from_outline("⊢", [stem, rectangle(0.0, bottom, 400.0, top)]),
    Shape.from_outline("⊣", [stem, rectangle(-300.0, bottom, 100.0, top)]),
  ]

  reference = Pair { first: "I", second: "I", distance: 50 }
  table = Table.condense(Distances.measure(shapes, reference, Options { clearance: 40 }), 0)
  expect table.place(["⊢", "I"]) is [before, after] and after - before == 400 + 40
  expect table.place(["⊢", "⊣"]) is [before, after] and after - before == 400 + 40 + 300
}
