// Compares the package with the plain model, on random shapes made of rectangles, in no group.

import spacing { Contour, Distances, Options, Pair, Shape, Table }
import /src/plain {
  Rectangle, moved, plain_closest, plain_eye, plain_heights, plain_is_clear, plain_left_profile,
  plain_right_profile, plain_white_between, plain_white_with_stems,
}
import /src/profiles { Profile }
import /src/white { Eye }

type Index = Int where 0 <= it < 4
type Step = Int where 1 <= it <= 60

// A rectangle's left, bottom, width and height, which are never zero.
type Block = (i8, i8, u8, u8)

data Job {
  shapes: [[Block; 3]; 4],
  step: Step?,
  depth: u8?,
  clearance: u8,
  // Each of these has two shapes, and how much more than the clearance to leave between them.
  reference: (Index, Index, u8),
  fixed: (Index, Index, u8)?,
}

fn Job.ink(self, index: Int) -> List<Rectangle> {
  @shapes[index].map(((left, bottom, width, height)) => Rectangle {
    left,
    right: Int(left) + width + 1,
    bottom,
    top: Int(bottom) + height + 1,
  })
}

fn Job.shape(self, index: Int) -> Shape {
  Shape.from_outline("{index}", @ink(index).map(each => {
    (left, right, bottom, top) = (F64(each.left), F64(each.right), F64(each.bottom), F64(each.top))
    Contour.polygon([(left, bottom), (right, bottom), (right, top), (left, top)])
  }))
}

fn Job.pair(self, choice: (Index, Index, u8)) -> Pair {
  Pair { first: "{choice.0}", second: "{choice.1}", distance: Int(@clearance) + choice.2 }
}

fn Job.measure(self) -> Distances {
  fixed: List<Pair> = if @fixed is some(choice) { [@pair(choice)] } else { [] }
  options = Options { clearance: @clearance, fixed, step: @step, depth: @depth.map(d => Int(d)) }
  Distances.measure(List.filled_by(4, i => @shape(i)), @pair(@reference), options)
}

fn Job.facing(self, first: Int, second: Int, eye: Eye) -> (Profile, Profile) {
  (plain_right_profile(@ink(first), eye.step), plain_left_profile(@ink(second), eye.step))
}

// Says that two pairs have identical facing edges.
fn Job.are_identical(self, one: (Int, Int), other: (Int, Int), eye: Eye) -> Bool {
  @facing(one.0, one.1, eye) == @facing(other.0, other.1, eye)
    and plain_heights(@ink(one.0)) == plain_heights(@ink(other.0))
    and plain_heights(@ink(one.1)) == plain_heights(@ink(other.1))
}

fn Job.eye_and_standard(self) -> (Eye, F64) {
  (first, second, _) = @reference
  eye = plain_eye(@ink(first) + @ink(second), @step, @depth.map(depth => Int(depth)))
  (eye, F64(@pair(@reference).distance) + plain_white_between(eye, @ink(first), @ink(second)))
}

test "every distance and every refusal matches a plain model" (job: Job) {
  (eye, standard) = job.eye_and_standard()
  chosen = [job.reference, job.fixed else job.reference].map(choice => {
    ((Int(choice.0), Int(choice.1)), job.pair(choice).distance)
  })

  is_conflict = job.are_identical(chosen[0].0, chosen[1].0, eye) and chosen[0].1 != chosen[1].1
  distances = job.measure() catch :conflict(_, _) {
    expect is_conflict
    return
  }

  expect not is_conflict
  for first in 0..4 {
    for second in 0..4 {
      given = distances.distance("{first}", "{second}") else panic("both were measured")
      (right, left) = job.facing(first, second, eye)
      if chosen.first_where(((pair, _)) => job.are_identical(pair, (first, second), eye))
          is some((_, exact)) {
        expect given == exact
        continue
      }

      even = standard - plain_white_between(eye, job.ink(first), job.ink(second))
      closest = plain_closest(right, left, job.clearance)

      // A distance is whole, and each white is up to two means that are rounded down to sixteenths.
      expect F64(given).is_near(max(even, closest.map(c => F64(c)) else even), 0.5 + 2.0 / 16.0)
      expect given >= (closest else given)
    }
  }
}

test "a distance is refused just if it's closer than the model allows, and says how close that is" (
  job: Job,
  chosen: i8,
) {
  (first, second, _) = job.reference
  (eye, _) = job.eye_and_standard()
  (right, left) = job.facing(first, second, eye)
  closest = plain_closest(right, left, job.clearance)
  reference = Pair { ..job.pair(job.reference), distance: chosen }
  shapes = List.filled_by(4, i => job.shape(i))
  _ = Distances.measure(shapes, reference, Options {
    clearance: job.clearance,
    step: job.step,
  }) catch e {
    expect e is :too_close(refused, least)
      and refused == reference
      and least == closest
      and chosen < least
    return
  }

  expect chosen >= (closest else chosen)
}

test "two margins add up to the standard, less what each edge encloses with a stem" (job: Job) {
  (eye, standard) = job.eye_and_standard()
  table = Table.condense(job.measure() catch :conflict(_, _) { return }, 0)
  for first in 0..4 {
    for second in 0..4 {
      (right, left) = job.facing(first, second, eye)
      enclosed = plain_white_with_stems(eye, right, left)

      // Each margin is rounded by itself.
      expect table.margins("{first}") is some(before)
        and table.margins("{second}") is some(after)
        and F64(before.right + after.left).is_near(standard - enclosed, 1.0 + 2.0 / 16.0)
    }
  }
}

// The reference and the fixed pair are as tight as they may be, or hardly any row would widen.
fn Job.tight_table(self, eye: Eye, tolerance: u8) -> Table {
  pairs = [@reference, @fixed else @reference].map(choice => {
    (right, left) = @facing(choice.0, choice.1, eye)
    Pair { ..@pair(choice), distance: plain_closest(right, left, @clearance) else -300 }
  })

  options = Options {
    clearance: @clearance,
    fixed: [pairs[1]],
    step: @step,
    depth: @depth.map(d => Int(d)),
  }

  Table.condense(Distances.measure(List.filled_by(4, i => @shape(i)), pairs[0], options), tolerance)
}

test "every row matches a plain model" (job: Job, tolerance: u8, row: [Index; 8]) {
  (eye, _) = job.eye_and_standard()
  table = job.tight_table(eye, tolerance)
  names = row.map(index => "{index}")
  var offsets = List<Int>(), earlier = List<Rectangle>(), end = 0
  for at, index in row {
    ink = job.ink(index)
    space = if at == 0 {
      table.margins(names[0])?.left
    } else {
      table.distance(names[at - 1], names[at])
    }

    var offset =
      end + (space else panic("it was measured")) - ink.map(each => each.left).sorted()[0]
    while not plain_is_clear(earlier, moved(ink, offset), eye.step, job.clearance) { offset += 1 }
    offsets.push(offset)
    earlier += moved(ink, offset)
    end = offset + ink.map(each => each.right).sorted()[ink.size - 1]
  }

  expect table.place(names.map(name => name[..])) == offsets
}
