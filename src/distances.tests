import ./plain {
  Rectangle, moved, plain_closest, plain_eye, plain_heights, plain_is_clear, plain_left_profile,
  plain_right_profile, plain_white_between, plain_white_with_stems,
}
import ./samples { letters, polygon }
import ./shapes { Contour, Segment }
import ./tables { Table }
import ./white { Eye }

const stems = Pair { first: "H", second: "H", distance: 180 }

fn distance(distances: Distances, pair: Str) -> Int {
  distances.distance(pair[..1], pair[1..]) else panic("both shapes were measured")
}

test "flat edges get the reference's distance, and open ones come closer" {
  distances = Distances.measure(letters(), stems, Options { clearance: 0 })
  expect distance(distances, each("HH", "HI", "IH", "IL")) == 180
  expect distance(distances, "HO") > distance(distances, "OO")
  expect 180 > distance(distances, "HO") > distance(distances, "HA") > distance(distances, "AV")
  expect distance(distances, "AV") < 0 and distance(distances, "T.") < 0
}

test "a pair of slopes is spaced by the white between them" {
  // Their sides are 240 apart when their bounds touch. Taking each band's outermost ink, to a whole
  // unit, makes that 235 or 236.
  distances = Distances.measure(letters(), stems, Options { clearance: 0 })
  expect distance(distances, "AV") == 180 - 235
}

test "a pair and its mirror image get the same distance" {
  distances = Distances.measure(letters(), stems, Options { clearance: 20 })
  (a, b) = (each("H", "A", "V", "T", "O", "."), each("H", "A", "V", "T", "O", "."))
  expect distances.distance(a, b) == distances.distance(b, a)
}

test "the clearance holds apart two feet that the white would let touch" {
  tight = Pair { first: "H", second: "H", distance: 100 }
  expect distance(Distances.measure(letters(), tight, Options { clearance: 0 }), "LA") == 0
  expect distance(Distances.measure(letters(), tight, Options { clearance: 45 }), "LA") == 45
}

test "shapes that share no height are set as far apart as two stems" {
  expect distance(Distances.measure(letters(), stems, Options { clearance: 0 }), ".'") == 180
}

test "with no depth, every pair's bounds are equally far apart" {
  distances = Distances.measure(letters(), stems, Options { clearance: 0, depth: 0 })
  expect distance(distances, each("AV", "LT", "OO")) == 180
}

test "the standard is the white between the reference's first shape and then its second" {
  // The open side of the L faces the H, and its twin differs from it by one unit.
  twin = polygon("Ⅼ", [(0, 0), (400, 0), (400, 80), (80, 80), (80, 320), (79, 640), (0, 640)])
  reference = Pair { first: "L", second: "H", distance: 97 }
  distances = Distances.measure(letters() + [twin], reference, Options { clearance: 0 })
  expect distances.distance("Ⅼ", "H") == 97
  expect distance(distances, "HL") == 180
}

test "the clearance holds across two whole bands, however high the caller makes them" {
  // The period is 90 high, and the quote starts at 440.
  (step, closest) = each(
    (10, none),
    (220, none),
    (221, some(30)),
    (440, some(30)),
    (441, some(30)),
    (5000, some(30)),
  )
  fixed = [Pair { first: ".", second: "'", distance: -500 }]
  _ = Distances.measure(letters(), stems, Options { clearance: 30, fixed, step }) catch e {
    expect e is :too_close(_, least) and least == closest
    return
  }

  expect closest is none
}

test "the defaults come from the lowest and highest ink of both reference shapes" {
  (first, second) = each((".", "'"), ("'", "."), (".", "H"), ("H", "."), ("'", "H"), ("H", "'"))
  reference = Pair { first, second, distance: 180 }
  expect Distances.measure(letters(), reference, Options { clearance: 0 }).grouping.main.eye
    == Eye { step: 10, depth: 120, body_start: 0, body_end: 64 }
}

test "names have to be known, and used once" {
  options = Options { clearance: 0 }
  expect Distances.measure([], stems, options) fails :unknown_shape("H")
  expect Distances.measure(letters(), Pair { ..stems, second: "?" }, options) fails :unknown_shape(
    "?"
  )
  twice = letters() + [polygon("A", [(0, 0), (9, 0), (0, 9)])]
  expect Distances.measure(twice, stems, options) fails :duplicate_name("A")
  expect Distances.measure(letters(), stems, options).distance("H", "?") is none
}

fn fixing(pairs: [(Str, Distance)]) -> Distances {
  fixed = pairs.map(((pair, distance)) => Pair { first: pair[..1], second: pair[1..], distance })
  Distances.measure(letters(), stems, Options { clearance: 30, fixed })
}

test "a fixed distance holds for that pair and for pairs with the same facing edges" {
  distances = fixing([("OH", 77)])
  expect distance(distances, each("OH", "OI", "OL")) == 77
  other = each("HO", "OO", "OT", "HH")
  expect distance(distances, other) == distance(fixing([]), other)
}

test "a fixed distance holds for the same outline drawn backward" {
  // The right edge levels off for a moment at a height of 50, which is the line between two bands.
  [a, b, c, d] = [(0.0, 26.2), (100.0, 97.6), (200.0, -45.2), (300.0, 240.4)]
  corner = Segment.line((0.0, 240.4))
  shapes = letters() + [
    Shape.from_outline("f", [Contour { start: a, segments: [:cubic(b, c, d), corner] }]),
    Shape.from_outline("b", [Contour { start: d, segments: [:cubic(c, b, a), corner] }]),
  ]

  fixed = [Pair { first: "f", second: "H", distance: 77 }]
  expect distance(Distances.measure(shapes, stems, Options { clearance: 30, fixed }), "bH") == 77
}

test "a fixed distance may reach the clearance, but not pass it" {
  expect distance(fixing([("LA", 30)]), "LA") == 30
  expect fixing([("LA", 29)]) fails :too_close(Pair { first: "L", second: "A", distance: 29 }, 30)
  expect Distances.measure(letters(), stems, Options { clearance: 181 }) fails :too_close(
    stems,
    181,
  )
}

expect distance(fixing([(".'", -500)]), ".'") == -500

test "two distances for the same facing edges have to agree" {
  expect distance(fixing([("OH", 77), ("OI", 77), ("II", 180)]), "OH") == 77
  expect fixing([("OH", 77), ("OI", 78)]) fails :conflict(
    Pair { second: "H", .. },
    Pair { second: "I", .. },
  )
  expect fixing([("II", 170)]) fails :conflict(stems, Pair { distance: 170, .. })
}

expect fixing([(each("?H", "H?"), 77)]) fails :unknown_shape("?")

test "a refusal says what's wrong" {
  expect "{SpacingError.too_close(stems, 200)}"
    == `"H" and "H" at 180 would break the clearance, which needs at least 200`
}

type Index = Int where 0 <= it < 4
type Step = Int where 1 <= it <= 60

// A rectangle's left, bottom, width and height, which are never zero.
type Block = (i8, i8, u8, u8)

data Job {
  shapes: [[Block; 3]; 4],
  step: Step?,
  depth: u8?,
  clearance: u8,
  // Each of these has two shapes, and how much more than the clearance to leave between them.
  reference: (Index, Index, u8),
  fixed: (Index, Index, u8)?,
}

fn Job.ink(self, index: Int) -> List<Rectangle> {
  @shapes[index].map(((left, bottom, width, height)) => Rectangle {
    left,
    right: Int(left) + width + 1,
    bottom,
    top: Int(bottom) + height + 1,
  })
}

fn Job.shape(self, index: Int) -> Shape {
  Shape.from_outline("{index}", @ink(index).map(each => {
    (left, right, bottom, top) = (F64(each.left), F64(each.right), F64(each.bottom), F64(each.top))
    Contour.polygon([(left, bottom), (right, bottom), (right, top), (left, top)])
  }))
}

fn Job.pair(self, choice: (Index, Index, u8)) -> Pair {
  Pair { first: "{choice.0}", second: "{choice.1}", distance: Int(@clearance) + choice.2 }
}

fn Job.measure(self) -> Distances {
  fixed: List<Pair> = if @fixed is some(choice) { [@pair(choice)] } else { [] }
  options = Options { clearance: @clearance, fixed, step: @step, depth: @depth.map(d => Int(d)) }
  Distances.measure(List.filled_by(4, i => @shape(i)), @pair(@reference), options)
}

fn Job.facing(self, first: Int, second: Int, eye: Eye) -> (Profile, Profile) {
  (plain_right_profile(@ink(first), eye.step), plain_left_profile(@ink(second), eye.step))
}

// Says that two pairs have identical facing edges.
fn Job.are_identical(self, one: (Int, Int), other: (Int, Int), eye: Eye) -> Bool {
  @facing(one.0, one.1, eye) == @facing(other.0, other.1, eye)
    and plain_heights(@ink(one.0)) == plain_heights(@ink(other.0))
    and plain_heights(@ink(one.1)) == plain_heights(@ink(other.1))
}

fn Job.eye_and_standard(self) -> (Eye, F64) {
  (first, second, _) = @reference
  eye = plain_eye(@ink(first) + @ink(second), @step, @depth.map(depth => Int(depth)))
  (eye, F64(@pair(@reference).distance) + plain_white_between(eye, @ink(first), @ink(second)))
}

test "every distance and every refusal matches a plain model" (job: Job) {
  (eye, standard) = job.eye_and_standard()
  chosen = [job.reference, job.fixed else job.reference].map(choice => {
    ((Int(choice.0), Int(choice.1)), job.pair(choice).distance)
  })

  is_conflict = job.are_identical(chosen[0].0, chosen[1].0, eye) and chosen[0].1 != chosen[1].1
  distances = job.measure() catch :conflict(_, _) {
    expect is_conflict
    return
  }

  expect not is_conflict
  for first in 0..4 {
    for second in 0..4 {
      given = distance(distances, "{first}{second}")
      (right, left) = job.facing(first, second, eye)
      if chosen.first_where(((pair, _)) => job.are_identical(pair, (first, second), eye))
          is some((_, exact)) {
        expect given == exact
        continue
      }

      even = standard - plain_white_between(eye, job.ink(first), job.ink(second))
      closest = plain_closest(right, left, job.clearance)

      // A distance is whole, and each white is up to two means that are rounded down to sixteenths.
      expect F64(given).is_near(max(even, closest.map(c => F64(c)) else even), 0.5 + 2.0 / 16.0)
      expect given >= (closest else given)
    }
  }
}

test "a distance is refused just if it's closer than the model allows, and says how close that is" (
  job: Job,
  chosen: i8,
) {
  (first, second, _) = job.reference
  (eye, _) = job.eye_and_standard()
  (right, left) = job.facing(first, second, eye)
  closest = plain_closest(right, left, job.clearance)
  reference = Pair { ..job.pair(job.reference), distance: chosen }
  shapes = List.filled_by(4, i => job.shape(i))
  _ = Distances.measure(shapes, reference, Options {
    clearance: job.clearance,
    step: job.step,
  }) catch e {
    expect e is :too_close(refused, least)
      and refused == reference
      and least == closest
      and chosen < least
    return
  }

  expect chosen >= (closest else chosen)
}

test "two margins add up to the standard, less what each edge encloses with a stem" (job: Job) {
  (eye, standard) = job.eye_and_standard()
  table = Table.condense(job.measure() catch :conflict(_, _) { return }, 0)
  for first in 0..4 {
    for second in 0..4 {
      (right, left) = job.facing(first, second, eye)
      enclosed = plain_white_with_stems(eye, right, left)

      // Each margin is rounded by itself.
      expect table.margins("{first}") is some(before)
        and table.margins("{second}") is some(after)
        and F64(before.right + after.left).is_near(standard - enclosed, 1.0 + 2.0 / 16.0)
    }
  }
}

// The reference and the fixed pair are as tight as they may be, or hardly any row would widen.
fn Job.tight_table(self, eye: Eye, tolerance: u8) -> Table {
  pairs = [@reference, @fixed else @reference].map(choice => {
    (right, left) = @facing(choice.0, choice.1, eye)
    Pair { ..@pair(choice), distance: plain_closest(right, left, @clearance) else -300 }
  })

  options = Options {
    clearance: @clearance,
    fixed: [pairs[1]],
    step: @step,
    depth: @depth.map(d => Int(d)),
  }

  Table.condense(Distances.measure(List.filled_by(4, i => @shape(i)), pairs[0], options), tolerance)
}

test "every row matches a plain model" (job: Job, tolerance: u8, row: [Index; 8]) {
  (eye, _) = job.eye_and_standard()
  table = job.tight_table(eye, tolerance)
  names = row.map(index => "{index}")
  var offsets = List<Int>(), earlier = List<Rectangle>(), end = 0
  for at, index in row {
    ink = job.ink(index)
    space = if at == 0 {
      table.margins(names[0])?.left
    } else {
      table.distance(names[at - 1], names[at])
    }

    var offset =
      end + (space else panic("it was measured")) - ink.map(each => each.left).sorted()[0]
    while not plain_is_clear(earlier, moved(ink, offset), eye.step, job.clearance) { offset += 1 }
    offsets.push(offset)
    earlier += moved(ink, offset)
    end = offset + ink.map(each => each.right).sorted()[ink.size - 1]
  }

  expect table.place(names.map(name => name[..])) == offsets
}
