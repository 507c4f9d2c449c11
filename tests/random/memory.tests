// Checks that the memory for a table follows the size of the table, and not the number of pairs.

import random
import spacing { Distances, Options, Pair, Shape, Table }
import tasks
import /src/samples { rectangle }

const reference = Pair { first: "0", second: "0", distance: 100 }

// Squares that are 900 high, like ideographs. Each is drawn as three bars, whose ends are set back
// by up to `roughness`, so that hardly any two edges are identical.
fn squares(count: Size, roughness: Int, seed: u8) -> List<Shape> {
  var rng = random.new(seed)
  List.filled_by(count, i => Shape.from_outline("{i}", [0.0, 300.0, 600.0].map(y => {
    (left, right) = (F64(rng.below(roughness + 1)), F64(900 - rng.below(roughness + 1)))
    rectangle(left, y, right, y + 300.0)
  })))
}

// Returns how long the table is: its corrections, and the names that its exceptions list.
fn entries(shapes: [Shape], options: Options, tolerance: Int) -> Int {
  table = Table.condense(Distances.measure(shapes, reference, options), tolerance)
  table.corrections().size + table.exceptions().sum(each => each.first.size + each.second.size)
}

test "a thousand similar shapes that need no correction are spaced in two megabytes" {
  shapes = squares(1000, 20, 1)
  options = Options { clearance: 30, step: 300 }
  expect tasks.isolated(tasks.Limits { memory: 2 << 20 }, f: () => entries(shapes, options, 20))
    == 0
}

type Small = Int where 0 <= it <= 100

data Job { roughness: Small, seed: u8, depth: u8?, clearance: Small, tolerance: u8 }

test "any shapes are spaced in memory for each shape and each entry, and no more" (job: Job) {
  shapes = squares(250, job.roughness, job.seed)
  options = Options { clearance: job.clearance, step: 300, depth: job.depth.map(d => Int(d)) }
  count = entries(shapes, options, job.tolerance)
  limits = tasks.Limits { memory: 2000 * shapes.size + 150 * count }
  expect tasks.isolated(limits, f: () => entries(shapes, options, job.tolerance)) == count
}
