import ./options { Options, Pair }
import ./samples { letters, polygon }

const stems = Pair { first: "H", second: "H", distance: 180 }

fn measured(fixed: [Pair] = []) -> Distances {
  Distances.measure(letters(), stems, Options { clearance: 30, fixed })
}

test "a stem gets half of the reference's distance, and an open side gets less" {
  table = Table.condense(measured(), 10)
  expect table.margins(each("H", "I")) == Margins { left: 90, right: 90 }
  expect table.margins("O") is some(o) and o.left == o.right and 0 < o.left < 90
  expect table.margins("L") is some(l) and l.left == 90 and l.right == 7
}

test "only the pairs that the margins don't suit are corrected" {
  table = Table.condense(measured(), 10)
  expect table.correction("H", each("H", "O", "A", "T")) == 0
  expect table.correction("A", "V") is some(amount) and amount < 0
  expect table.correction("L", "A") is some(amount) and amount > 0
}

test "every pair is within the tolerance" {
  tolerance = each(0, 1, 10, 60, 5000)
  distances = measured()
  table = Table.condense(distances, tolerance)
  for first in letters() {
    for second in letters() {
      computed = distances.distance(first.name, second.name) else panic("it was measured")
      expect table.distance(first.name, second.name) is some(given)
        and (given - computed).abs() <= tolerance
    }
  }
}

test "no tolerance bends a fixed distance or the clearance" {
  table = Table.condense(measured([Pair { first: "O", second: "O", distance: 77 }]), 5000)
  expect table.distance("O", "O") == 77 and table.distance("H", "H") == 180

  // The margins alone would let the two feet collide.
  expect table.margins("L") is some(l) and table.margins("A") is some(a) and l.right + a.left < 30
  expect table.distance("L", "A") is some(distance) and distance >= 30
}

test "an unknown name has no spacing" {
  table = Table.condense(measured(), 10)
  expect table.margins("?") is none and table.correction("?", "H") is none
  expect table.distance("H", "?") is none
}

test "shapes are placed by their bounds, wherever they were drawn" {
  table = Table.condense(measured(), 10)
  expect table.place(["H", "I", "H"]) == [90, 90 + 500 + 180 - 70, 90 + 500 + 180 + 80 + 180]
  expect table.place([]).is_empty()
  expect table.place(["H", "?"]) fails :unknown_shape("?")
  expect table.place(["H", "?", "I"]) fails :unknown_shape("?")
}

test "each shape in a row is spaced from the one just before it" {
  // HA, AV and VH are 91, -55 and 91 apart. The H is 500 wide, and the A and V are 560.
  table = Table.condense(measured(), 0)
  expect table.place(["H", "A", "V", "H"]) == [90, 90 + 591, 90 + 591 + 505, 90 + 591 + 505 + 651]
}

test "similar edges share a class and its correction, and a fixed pair is an exception" {
  wide_a = polygon("Λ", [(0, 0), (570, 0), (325, 640), (245, 640)])
  shapes = letters().filter(shape => "HIAV".contains(shape.name)) + [wide_a]
  fixed = [Pair { first: "A", second: "I", distance: 140 }]
  table = Table.condense(Distances.measure(shapes, stems, Options { clearance: 0, fixed }), 10)
  expect table.right_classes() == [["H", "I"], ["A", "Λ"], ["V"]]
  expect table.left_classes() == [["H", "I"], ["A", "Λ"], ["V"]]
  expect table.corrections() == [
    Correction { first_class: 1, second_class: 2, amount: -57 },
    Correction { first_class: 2, second_class: 1, amount: -57 },
  ]

  expect table.exceptions() == [Exception { first: ["A"], second: ["H", "I"], amount: 49 }]
}

test "a pair that's alone in its classes gets a correction, not an exception" {
  shapes = letters().filter(shape => "HAV".contains(shape.name))
  table = Table.condense(Distances.measure(shapes, stems, Options { clearance: 0 }), 0)
  expect table.corrections().has(Correction { first_class: 1, second_class: 2, amount: -57 })
  expect table.exceptions().is_empty()
}

test "an underscore and an overline aren't in one class" {
  shapes = [
    polygon("H", [(0, 0), (500, 0), (500, 640), (0, 640)]),
    polygon("_", [(0, -160), (500, -160), (500, -120), (0, -120)]),
    polygon("‾", [(0, 720), (500, 720), (500, 760), (0, 760)]),
  ]

  table = Table.condense(Distances.measure(shapes, stems, Options { clearance: 30 }), 10)
  expect each(table.left_classes(), table.right_classes()) == [["H"], ["_"], ["‾"]]
}

test "a class's correction may widen its pairs too" {
  // The margins would let the feet of two A's come closer than the clearance.
  wide_a = polygon("Λ", [(0, 0), (570, 0), (325, 640), (245, 640)])
  shapes = letters().filter(shape => "HA".contains(shape.name)) + [wide_a]
  table = Table.condense(Distances.measure(shapes, stems, Options { clearance: 30 }), 10)
  expect table.right_classes() == [["H"], ["A", "Λ"]]
  expect table.corrections() is [Correction { first_class: 1, second_class: 1, amount }]
    and amount > 0
  expect table.exceptions().is_empty()
}

test "the left margin gets the larger part of a negative distance too" {
  // These two share no height, so they may overlap.
  reference = Pair { first: ".", second: "'", distance: -5 }
  table = Table.condense(Distances.measure(letters(), reference, Options { clearance: 0 }), 0)
  expect table.margins("H") == Margins { left: -2, right: -3 }
}
