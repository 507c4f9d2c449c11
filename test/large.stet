// Spaces as many shapes as a large font has, checks every pair of them, and sets a book's worth.

import random
import spacing { Contour, Distances, Options, Pair, Segment, Shape, Table }

const shape_count = 1500
const row_length = 1_000_000
const tolerance = 10

// A closed run of curves through random points, so that hardly any two edges are identical.
fn blot(edit rng: random.Rng, name: Str) -> Shape {
  points = List.filled_by(24, _ => (F64(rng.below(600)), F64(rng.below(900) - 200)))
  segments = List.filled_by(12, i => Segment.quadratic(points[2 * i], points[2 * i + 1]))
  Shape.from_outline(name, [Contour { start: points[23], segments }])
}

fn main() -> u8 {
  var rng = random.new(1)
  shapes = List.filled_by(shape_count, i => blot(edit rng, "{i}"))
  distances = Distances.measure(
    shapes,
    Pair { first: "0", second: "0", distance: 60 },
    Options { clearance: 30 },
  )
  table = Table.condense(distances, tolerance)
  for first in shapes {
    for second in shapes {
      computed = distances.distance(first.name, second.name) else panic("both were measured")
      given = table.distance(first.name, second.name) else panic("both were measured")
      if (given - computed).abs() > tolerance {
        Log.line("{first.name} and {second.name} should be {computed} apart, but are {given}")
        return 1
      }
    }
  }

  row = List.filled_by(row_length, _ => shapes[rng.below(shape_count)].name[..])
  if table.place(row).size != row_length { return 1 }

  entries = table.corrections().size + table.exceptions().size
  Console.print("{shape_count * shape_count} pairs need {entries} corrections and exceptions")
  if entries < shape_count * shape_count / 4 { 0 } else { 1 }
}
