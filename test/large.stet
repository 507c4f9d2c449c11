// Spaces as many shapes as a large font has, checks every pair of them, and sets a book's worth.
// It does so with no groups, then with many, and then with a least margin too.

import random
import spacing { Contour, Distances, Group, Options, Pair, Segment, Shape, Table }

const shape_count = 1500
const row_length = 1_000_000
const tolerance = 10
const group_size = 50
const width = 700

// A closed run of curves through random points, so that hardly any two edges are identical.
fn blot(edit rng: random.Rng, name: Str) -> Shape {
  points = List.filled_by(24, _ => (F64(rng.below(600)), F64(rng.below(900) - 200)))
  segments = List.filled_by(12, i => Segment.quadratic(points[2 * i], points[2 * i + 1]))
  Shape.from_outline(name, [Contour { start: points[23], segments }])
}

// The first shapes are left to the main reference. After those, every third group has a set width.
fn groups_of(shapes: [Shape]) -> List<Group> {
  var groups = List<Group>()
  for start in group_size..shape_count by group_size {
    names = shapes[start..start + group_size].map(shape => shape.name)
    groups.push(
      if groups.size % 3 == 0 {
        Group.with_width(names, width, blanks: ["space {start}"])
      } else {
        reference = Pair { first: names[0], second: names[1], distance: 30 + groups.size }
        Group.with_reference(names, reference)
      }
    )
  }

  groups
}

fn main() -> u8 {
  var rng = random.new(1)
  shapes = List.filled_by(shape_count, i => blot(edit rng, "{i}"))
  plain = Options { clearance: 30 }
  grouped = Options { ..plain, groups: groups_of(shapes) }
  for options in [plain, grouped, Options { ..grouped, least_margin: 0 }] {
    if not is_spaced(edit rng, shapes, options) { return 1 }
  }

  0
}

fn is_spaced(edit rng: random.Rng, shapes: [Shape], options: Options) -> Bool {
  distances = Distances.measure(shapes, Pair { first: "0", second: "0", distance: 60 }, options)
  table = Table.condense(distances, tolerance)
  for first in shapes {
    margins = table.margins(first.name) else panic("it was measured")
    if options.least_margin is some(least) and min(margins.left, margins.right) < least {
      Log.line("{first.name} should have margins of at least {least}, but has {margins}")
      return false
    }

    for second in shapes {
      computed = distances.distance(first.name, second.name) else panic("both were measured")
      given = table.distance(first.name, second.name) else panic("both were measured")
      if (given - computed).abs() > tolerance {
        Log.line("{first.name} and {second.name} should be {computed} apart, but are {given}")
        return false
      }
    }
  }

  row = List.filled_by(row_length, _ => shapes[rng.below(shape_count)].name[..])
  if table.place(row).size != row_length { return false }

  entries = table.corrections().size + table.exceptions().size
  Console.print("{shape_count * shape_count} pairs need {entries} corrections and exceptions")
  entries < shape_count * shape_count / 4
}
