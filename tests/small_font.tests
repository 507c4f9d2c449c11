// A few letters and figures, their groups, and short ways to ask how they're spaced.

import spacing { Distances, Group, Margins, Options, Pair, Shape, Table }
import /src/samples { polygon }

pub fn box(name: Str, width: Int, height: Int) -> Shape {
  polygon(name, [(0, 0), (width, 0), (width, height), (0, height)])
}

// A T that's 640 high, with its foot at `y`.
pub fn tee(y: Int = 0) -> Shape {
  corners = [(220, 0), (300, 0), (300, 560), (520, 560), (520, 640), (0, 640), (0, 560), (220, 560)]
  polygon("T", corners.map(corner => (corner.0, corner.1 + y)))
}

pub fn shapes() -> List<Shape> {
  [
    box("n", 400, 480),
    box(".", 90, 90),
    box("l", 80, 640),
    box("I", 80, 640),
    box("H", 500, 640),
    box("0", 440, 640),
    box("1", 81, 640),
    polygon("7", [(360, 0), (440, 0), (440, 640), (0, 640), (0, 560), (360, 560)]),
    tee(),
  ]
}

pub fn capitals(reference: Pair = pair("H H", 160)) -> Group {
  Group.with_reference(["H", "I", "T"], reference)
}

pub fn figures(width: Int = 560) -> Group { Group.with_width(["0", "1", "7"], width) }

pub fn space(width: Int = 250) -> Group { Group.with_width([], width, blanks: ["space"]) }

pub const settings = Options { clearance: 40, step: 10 }

// Measures an n and then these shapes, with `n n` as the main reference.
pub fn font_of(others: [Shape], options: Options) -> Distances {
  Distances.measure([box("n", 400, 480)] + others, pair("n n", 100), options)
}

// The same, with the other shapes in one group of set width.
pub fn in_cells(shapes: [Shape], width: Int) -> Distances {
  groups = [Group.with_width(shapes.map(shape => shape.name), width)]
  font_of(shapes, Options { ..settings, groups })
}

// Here and below, names are separated by spaces.
pub fn pair(names: Str, distance: Int) -> Pair {
  [first, second] = names.words().list() else panic("a pair has two names")
  Pair { first, second, distance }
}

pub fn margins(distances: Distances, name: Str) -> (Int, Int) {
  Margins { left, right } = Table.condense(distances, 0).margins(name) else panic("it was measured")
  (left, right)
}

// Says that a pair has this distance, as computed and in the table.
pub fn gets(distances: Distances, names: Str, distance: Int, tolerance: Int = 0) -> Bool {
  Pair { first, second, .. } = pair(names, distance)
  distances.distance(first, second) == distance
    and Table.condense(distances, tolerance).distance(first, second) == distance
}

pub fn row(distances: Distances, names: Str, tolerance: Int = 0) -> List<Int> {
  Table.condense(distances, tolerance).place(names.words().list())
}
