// The package's rules, written plainly and in floats, for shapes that are made of rectangles. None
// of this calls the package's code, so that one slip can't change both.

import ./profiles { Profile }
import ./white { Eye }

pub data Rectangle { left: Int, right: Int, bottom: Int, top: Int }

// `ink` is that of both shapes of the reference pair.
pub fn plain_eye(ink: [Rectangle], step: Int?, depth: Int?) -> Eye {
  (bottom, top) = plain_heights(ink)
  band_height = step else max((top - bottom) / 64, 1)
  Eye {
    step: band_height,
    depth: depth else (3 * (top - bottom) + 15) / 16,
    body_start: bottom.floor_div(band_height),
    body_end: (top - 1).floor_div(band_height) + 1,
  }
}

pub fn plain_right_profile(ink: [Rectangle], step: Int) -> Profile {
  outermost = ink.map(each => each.right).sorted()[ink.size - 1]
  lowest = ink.map(each => each.bottom.floor_div(step)).sorted()[0]
  highest = ink.map(each => (each.top - 1).floor_div(step)).sorted()[ink.size - 1]
  var profile = Profile { first_band: lowest, insets: [] }
  for band in lowest..=highest {
    inside = ink.filter(each => each.bottom < (band + 1) * step and each.top > band * step)
    profile.insets.push(inside.map(each => outermost - each.right).min())
  }

  profile
}

pub fn plain_left_profile(ink: [Rectangle], step: Int) -> Profile {
  mirrored = ink.map(each => Rectangle { ..each, left: -each.right, right: -each.left })
  plain_right_profile(mirrored, step)
}

// Returns the least distance that keeps the clearance, or none if any distance does.
pub fn plain_closest(first: Profile, second: Profile, clearance: Int) -> Int? {
  var needs = List<Int>()
  for at, inset in first.insets {
    for other_at, facing in second.insets {
      if (first.first_band + at - second.first_band - other_at).abs() > 1 { continue }
      if inset is some(before) and facing is some(after) { needs.push(clearance - before - after) }
    }
  }

  needs.max()
}

// Says that ink keeps the clearance to the right of all the earlier ink, except where a whole band
// lies between them.
pub fn plain_is_clear(earlier: [Rectangle], ink: [Rectangle], step: Int, clearance: Int) -> Bool {
  earlier.all(before => ink.all(after => {
    bands_between =
      max(before.bottom, after.bottom).floor_div(step) - min(before.top, after.top).ceil_div(step)
    bands_between >= 1 or after.left - before.right >= clearance
  }))
}

pub fn moved(ink: [Rectangle], offset: Int) -> List<Rectangle> {
  ink.map(each => Rectangle { ..each, left: each.left + offset, right: each.right + offset })
}

fn plain_hollow(eye: Eye, profile: Profile, band: Int) -> F64 {
  var hollow = F64(2 * eye.depth)
  for at, inset in profile.insets {
    rise = F64((profile.first_band + at - band).abs() * eye.step)
    if inset is some(depth) { hollow = min(hollow, F64(depth) + rise / 2.0) }
  }

  hollow
}

// Returns the bottom and the top of the bounds.
pub fn plain_heights(ink: [Rectangle]) -> (Int, Int) {
  (ink.map(each => each.bottom).sorted()[0], ink.map(each => each.top).sorted()[ink.size - 1])
}

// Returns the white between two shapes whose bounds touch.
pub fn plain_white_between(eye: Eye, first: [Rectangle], second: [Rectangle]) -> F64 {
  (right, left) = (plain_right_profile(first, eye.step), plain_left_profile(second, eye.step))
  (one, other) = (plain_heights(first), plain_heights(second))
  if one.1 <= other.0 or other.1 <= one.0 { return plain_white_with_stems(eye, right, left) }
  plain_white(eye, right, left)
}

pub fn plain_white_with_stems(eye: Eye, first: Profile, second: Profile) -> F64 {
  plain_white(eye, first, stem_beside(first)) + plain_white(eye, stem_beside(second), second)
}

pub fn plain_white(eye: Eye, first: Profile, second: Profile) -> F64 {
  var gaps = List<(F64, F64)>()
  for at in 0..first.insets.size {
    band = first.first_band + at
    if second.insets.get(band - second.first_band) is none { continue }
    weight = if eye.body_start <= band < eye.body_end { 8 } else { 1 }
    gaps.grow_by(weight, (plain_hollow(eye, first, band), plain_hollow(eye, second, band)))
  }

  channel = gaps.map(((a, b)) => a + b).min_by(gap => gap) else panic("they share a height")
  depth = F64(eye.depth)
  gaps.sum(((a, b)) => max(channel, min(a, depth) + min(b, depth))) / F64(gaps.size)
}

// Returns how far apart two edges look on average, over the heights that either one reaches.
pub fn plain_difference(eye: Eye, one: Profile, other: Profile) -> F64 {
  bands = bands_of(one).union(bands_of(other)).keys()
  total = bands.sum(band => {
    depths = [one, other].map(profile => {
      if bands_of(profile).has(band) {
        plain_hollow(eye, profile, band)
      } else {
        F64(2 * eye.depth)
      }
    })

    (depths[0] - depths[1]).abs()
  })

  total / F64(bands.size)
}

fn bands_of(profile: Profile) -> Set<Int> {
  Set.of(List.filled_by(profile.insets.size, at => profile.first_band + at))
}

fn stem_beside(profile: Profile) -> Profile {
  Profile { ..profile, insets: List.filled(profile.insets.size, some(0)) }
}
