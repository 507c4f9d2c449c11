// Compares the package with the plain model, on random shapes made of rectangles, in no group.

import spacing { Distances, Options, Pair, Table }
import /src/plain {
  Rectangle, plain_closest, plain_eye, plain_white_between, plain_white_with_stems,
}
import /src/white { Eye }
import ./helpers {
  Block, Drawn, are_identical, facing, found, placed, plain_row, rectangles_of, shape_of,
}

type Index = Int where 0 <= it < 4
type Step = Int where 1 <= it <= 60

data Job {
  shapes: [[Block; 3]; 4],
  step: Step?,
  depth: u8?,
  clearance: u8,
  // Each of these has two shapes, and how much more than the clearance to leave between them.
  reference: (Index, Index, u8),
  fixed: (Index, Index, u8)?,
}

Job is Drawn {
  fn ink(self, name: Int) -> List<Rectangle> { rectangles_of(@shapes[name]) }

  fn eye(self) -> Eye {
    plain_eye(@ink(@reference.0) + @ink(@reference.1), @step, @depth.map(depth => Int(depth)))
  }
}

fn Job.pair(self, choice: (Index, Index, u8)) -> Pair {
  Pair { first: "{choice.0}", second: "{choice.1}", distance: Int(@clearance) + choice.2 }
}

fn Job.measure(self) -> Distances {
  fixed: List<Pair> = if @fixed is some(choice) { [@pair(choice)] } else { [] }
  options = Options { clearance: @clearance, fixed, step: @step, depth: @depth.map(d => Int(d)) }
  Distances.measure(List.filled_by(4, i => shape_of(self, i)), @pair(@reference), options)
}

fn Job.standard(self) -> F64 {
  (first, second, _) = @reference
  F64(@pair(@reference).distance) + plain_white_between(@eye(), @ink(first), @ink(second))
}

test "every distance and every refusal matches a plain model" (job: Job) {
  (eye, standard) = (job.eye(), job.standard())
  chosen = [job.reference, job.fixed else job.reference].map(choice => {
    ((Int(choice.0), Int(choice.1)), job.pair(choice).distance)
  })

  is_conflict = are_identical(job, chosen[0].0, chosen[1].0) and chosen[0].1 != chosen[1].1
  distances = job.measure() catch :conflict(_, _) {
    expect is_conflict
    return
  }

  expect not is_conflict
  for first in 0..4 {
    for second in 0..4 {
      given = found(distances.distance("{first}", "{second}"))
      (right, left) = facing(job, first, second)
      if chosen.first_where(((pair, _)) => are_identical(job, pair, (first, second)))
          is some((_, exact)) {
        expect given == exact
        continue
      }

      even = standard - plain_white_between(eye, job.ink(first), job.ink(second))
      closest = plain_closest(right, left, job.clearance)

      // A distance is whole, and each white is up to two means that are rounded down to sixteenths.
      expect F64(given).is_near(max(even, closest.map(c => F64(c)) else even), 0.5 + 2.0 / 16.0)
      expect given >= (closest else given)
    }
  }
}

test "a distance is refused just if it's closer than the model allows, and says how close that is" (
  job: Job,
  chosen: i8,
) {
  (first, second, _) = job.reference
  (right, left) = facing(job, first, second)
  closest = plain_closest(right, left, job.clearance)
  reference = Pair { ..job.pair(job.reference), distance: chosen }
  shapes = List.filled_by(4, i => shape_of(job, i))
  _ = Distances.measure(shapes, reference, Options {
    clearance: job.clearance,
    step: job.step,
  }) catch e {
    expect e is :too_close(refused, least)
      and refused == reference
      and least == closest
      and chosen < least
    return
  }

  expect chosen >= (closest else chosen)
}

test "two margins add up to the standard, less what each edge encloses with a stem" (job: Job) {
  (eye, standard) = (job.eye(), job.standard())
  table = Table.condense(job.measure() catch :conflict(_, _) { return }, 0)
  for first in 0..4 {
    for second in 0..4 {
      (right, left) = facing(job, first, second)
      enclosed = plain_white_with_stems(eye, right, left)

      // Each margin is rounded by itself.
      expect table.margins("{first}") is some(before)
        and table.margins("{second}") is some(after)
        and F64(before.right + after.left).is_near(standard - enclosed, 1.0 + 2.0 / 16.0)
    }
  }
}

// The reference and the fixed pair are as tight as they may be, or hardly any row would widen.
fn Job.tight_table(self, tolerance: u8) -> Table {
  pairs = [@reference, @fixed else @reference].map(choice => {
    (right, left) = facing(self, choice.0, choice.1)
    Pair { ..@pair(choice), distance: plain_closest(right, left, @clearance) else -300 }
  })

  options = Options {
    clearance: @clearance,
    fixed: [pairs[1]],
    step: @step,
    depth: @depth.map(d => Int(d)),
  }

  Table.condense(
    Distances.measure(List.filled_by(4, i => shape_of(self, i)), pairs[0], options),
    tolerance,
  )
}

test "every row matches a plain model" (job: Job, tolerance: u8, choices: [Index; 8]) {
  (table, row) = (job.tight_table(tolerance), choices.map(index => Int(index)))
  expect placed(table, row) == plain_row(job, table, row, job.clearance)
}
