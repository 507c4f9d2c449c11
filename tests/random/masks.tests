// Checks the package's promises on random bit masks, by looking at their pixels.

import spacing { Distances, Options, Pair, Shape, Table }
import ./helpers { found }

type Index = Int where 0 <= it < 8
type Small = Int where 0 <= it <= 40
type Scale = Int where 1 <= it <= 9

// Each row's pixels are the bits of a byte, and the lowest bit is on the left.
data Icon { rows: [u8; 5], bottom: Index }

data Job {
  icons: [Icon; 8],
  pixel_size: Scale,
  step: Scale?,
  depth: Small?,
  clearance: Small,
  tolerance: Small,
  // Each of these has two icons, and how much more than the clearance to leave between them.
  reference: (Index, Index, Small),
  fixed: (Index, Index, Small)?,
}

// Every icon gets one pixel, so that none is blank.
fn Icon.has_ink(self, column: Int, row: Int) -> Bool {
  (column, row) == (3, 2) or ((@rows[row] >> column) & 1) == 1
}

// Returns the left and bottom of each inked pixel.
fn Job.pixels(self, index: Int) -> List<(Int, Int)> {
  icon = @icons[index]
  var pixels = List<(Int, Int)>()
  for row in 0..5 {
    for column in 0..8 {
      if icon.has_ink(column, row) {
        pixels.push((column * @pixel_size, icon.bottom + (4 - row) * @pixel_size))
      }
    }
  }

  pixels
}

fn Job.shapes(self) -> List<Shape> {
  List.filled_by(8, i => {
    icon = @icons[i]
    Shape.from_mask("{i}", 8, 5, (x, y) => icon.has_ink(x, y), @pixel_size, icon.bottom)
  })
}

// Bounds that are as far apart as the clearance are always allowed.
fn Job.pair(self, choice: (Index, Index, Small)) -> Pair {
  Pair { first: "{choice.0}", second: "{choice.1}", distance: @clearance + choice.2 }
}

fn Job.measure(self, shapes: [Shape]) -> Distances {
  fixed: List<Pair> = if @fixed is some(choice) { [@pair(choice)] } else { [] }
  options = Options { clearance: @clearance, fixed, step: @step, depth: @depth }
  Distances.measure(shapes, @pair(@reference), options)
}

test "no two pixels whose heights meet are closer than the clearance" (job: Job) {
  table = Table.condense(job.measure(job.shapes()) catch :conflict(_, _) { return }, job.tolerance)
  for first in 0..8 {
    for second in 0..8 {
      offsets = table.place(["{first}", "{second}"])
      after = job.pixels(second)
      for (x, y) in job.pixels(first) {
        right = offsets[0] + x + job.pixel_size
        expect after.all(((other_x, other_y)) => {
          (y - other_y).abs() > job.pixel_size or offsets[1] + other_x - right >= job.clearance
        })
      }
    }
  }
}

// The reference is as tight as it may be, or hardly any shape would reach past its neighbor.
fn Job.measure_tightly(self) -> Distances {
  options = Options { clearance: @clearance, step: @step, depth: @depth }
  crushed = Pair { ..@pair(@reference), distance: -200 }
  Distances.measure(@shapes(), crushed, options) catch :too_close(_, distance) {
    Distances.measure(@shapes(), Pair { ..crushed, distance }, options)
  }
}

test "no two shapes in a row have pixels closer than the clearance" (job: Job, row: [Index; 8]) {
  table = Table.condense(job.measure_tightly(), job.tolerance)
  names = row.map(index => "{index}")
  var earlier = List<(Int, Int)>()
  for at, offset in table.place(names.map(name => name[..])) {
    pixels = job.pixels(row[at]).map(((x, y)) => (offset + x, y))
    for (x, y) in pixels {
      expect earlier.all(((other_x, other_y)) => {
        (y - other_y).abs() > job.pixel_size or x - (other_x + job.pixel_size) >= job.clearance
      })
    }

    earlier += pixels
  }
}

// Reads the table as a font would, from its lists alone.
fn listed_distance(table: Table, first: Str, second: Str) -> Int {
  margins = found(table.margins(first)).right + found(table.margins(second)).left
  exceptions = table.exceptions().filter(each => each.first.has(first) and each.second.has(second))
  expect exceptions.size <= 1
  if exceptions is [exception] { return margins + exception.amount }

  (firsts, seconds) = (table.right_classes(), table.left_classes())
  expect firsts.count(class => class.has(first)) == 1
  expect seconds.count(class => class.has(second)) == 1
  margins + table.corrections().sum(correction => {
    applies =
      firsts[correction.first_class].has(first) and seconds[correction.second_class].has(second)
    if applies { correction.amount } else { 0 }
  })
}

test "the lists give each distance within the tolerance, and fixed ones exactly" (job: Job) {
  distances = job.measure(job.shapes()) catch :conflict(_, _) { return }
  table = Table.condense(distances, job.tolerance)
  for first in 0..8 {
    for second in 0..8 {
      listed = listed_distance(table, "{first}", "{second}")
      expect table.distance("{first}", "{second}") == listed
      expect (listed - found(distances.distance("{first}", "{second}"))).abs() <= job.tolerance
    }
  }

  expect table.corrections().all(correction => correction.amount != 0)
  for choice in [job.reference, job.fixed else job.reference] {
    pair = job.pair(choice)
    expect listed_distance(table, pair.first, pair.second) == pair.distance
  }
}

test "a wider icon with the same edges is spaced just the same" (job: Job, original: Index) {
  // The icon is drawn again 11 columns further right.
  icon = job.icons[original]
  twin = Shape.from_mask(
    "twin",
    19,
    5,
    (x, y) => if x < 8 { icon.has_ink(x, y) } else { x >= 11 and icon.has_ink(x - 11, y) },
    job.pixel_size,
    icon.bottom,
  )

  distances = job.measure(job.shapes() + [twin]) catch :conflict(_, _) { return }
  table = Table.condense(distances, job.tolerance)
  expect table.margins("twin") == table.margins("{original}")
  for other in 0..8 {
    expect table.distance("twin", "{other}") == table.distance("{original}", "{other}")
    expect table.distance("{other}", "twin") == table.distance("{other}", "{original}")
  }
}

test "a symmetric icon's left margin is at most two units larger than its right" (job: Job) {
  icon = job.icons[0]
  symmetric = Shape.from_mask(
    "symmetric",
    16,
    5,
    (x, y) => icon.has_ink(min(x, 15 - x), y),
    job.pixel_size,
    icon.bottom,
  )
  distances = job.measure(job.shapes() + [symmetric]) catch :conflict(_, _) { return }
  margins = found(Table.condense(distances, job.tolerance).margins("symmetric"))
  expect 0 <= margins.left - margins.right <= 2
}

test "the order of the shapes changes no computed distance and no margin" (job: Job) {
  forward = job.measure(job.shapes()) catch :conflict(_, _) { return }
  backward = job.measure(job.shapes().reversed())
  (one, other) = (Table.condense(forward, job.tolerance), Table.condense(backward, job.tolerance))
  for first in 0..8 {
    expect one.margins("{first}") == other.margins("{first}")
    for second in 0..8 {
      expect forward.distance("{first}", "{second}") == backward.distance("{first}", "{second}")
    }
  }
}
