import ./plain { plain_difference, plain_white, plain_white_with_stems }

const small_eye = Eye { step: 10, depth: 15, body_start: 0, body_end: 10 }

// These tests give heights in bands, since only their order matters.
fn seen(eye: Eye, profile: Profile) -> Edge {
  eye.look_at(profile, Heights { bottom: profile.first_band, top: profile.end_band() })
}

fn edge(insets: [Length?], first_band: Int = 0) -> Edge {
  seen(small_eye, Profile { first_band, insets })
}

fn whole_units(edge: Edge) -> List<Int> { edge.hollows.map(hollow => hollow / fine) }

test "a narrow mouth is nearly closed, however deep it is" {
  inside: Length? = each(20, 900, none)
  expect whole_units(edge([0, inside, inside, inside, 0])) == [0, 5, 10, 5, 0]
}

test "a wide hollow is seen to twice the depth at most" {
  expect whole_units(edge([900, 900, 900, 900, 900, 900, 900, 900, 0]))
    == [30, 30, 30, 25, 20, 15, 10, 5, 0]
}

test "parallel slopes enclose more than each does with a stem" {
  (a, v) = (edge([0, 5, 10, 15, 20, 25, 30]), edge([30, 25, 20, 15, 10, 5, 0]))
  stem = edge([0, 0, 0, 0, 0, 0, 0])
  expect small_eye.white_between(stem, stem) == 0
  expect small_eye.white_between(a, v) == 30 * fine
  expect small_eye.white_between(a, stem) == 75 * fine / 7
    and small_eye.white_between(stem, v) == 75 * fine / 7
}

test "only the heights that both shapes reach count" {
  expect small_eye.white_between(edge([10, 10, 10, 5, 0]), edge([0, 0], first_band: -1))
    == 10 * fine
}

test "shapes that share no height enclose what each would with a stem" {
  expect small_eye.white_between(edge([4, 0]), edge([0, 2], first_band: 2)) == 3 * fine
}

test "white above the reference pair counts for little" {
  (stem, h) = (edge([0, 0], first_band: 9), edge([0, 5], first_band: 9))
  expect small_eye.white_between(h, stem) == 5 * fine / 9
}

type Shift = Int where -3 <= it <= 3

test "the white matches a plain model" (
  eye: Eye,
  a: List<Length?>,
  b: List<Length?>,
  shift: Shift,
) {
  // A shape has at least one band, and its outermost ink has no inset.
  first = Profile { first_band: 0, insets: a + [some(0)] }
  second = Profile { first_band: shift, insets: [some(0)] + b }
  white = eye.white_between(seen(eye, first), seen(eye, second))

  // Each mean is rounded down, and a pair that shares no height adds two of them.
  if shift > a.size or shift + b.size < 0 {
    expect F64(white).is_near(plain_white_with_stems(eye, first, second) * F64(fine), 2.0)
  } else {
    expect F64(white).is_near(plain_white(eye, first, second) * F64(fine), 1.0)
  }
}

test "the difference between two edges matches a plain model" (
  eye: Eye,
  a: List<Length?>,
  b: List<Length?>,
  shift: i16,
) {
  one = Profile { first_band: 0, insets: a + [some(0)] }
  other = Profile { first_band: shift, insets: [some(0)] + b }
  difference = eye.difference(seen(eye, one), seen(eye, other))
  expect F64(difference).is_near(plain_difference(eye, one, other) * F64(fine), 1.0)
}
