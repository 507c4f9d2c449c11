// How much white the eye sees between two shapes.
//
// White is an area divided by the height that the two shapes share, so it's a mean width. That lets
// a pair of capitals be compared with a pair of small letters. It's the distance between the
// shapes' bounds, plus what their hollows add.

import ./profiles { Profile }
import ./shapes { Heights }
import ./units { Coordinate, Length, PositiveLength, max_coordinate }

// White is counted in sixteenths of a unit, so that it's accurate even for a pixel font.
pub const fine = 16

// A band beside the reference pair counts this many times as much as one above or below it.
// Otherwise the white above the shoulder of an h would pull an l closer than it is to an n.
const body_weight = 8

type Hollow = Int where 0 <= it <= 4 * max_coordinate * fine

pub data Eye {
  // The height of a band.
  step: PositiveLength,
  // How much of a hollow counts as white.
  depth: Length,
  // The lowest band that the reference pair reaches, and the one above its highest.
  body_start: Coordinate,
  body_end: Coordinate,
}

// A profile, the heights that its shape reaches, and how deep each of its bands looks.
pub type Edge {
  pub readonly profile: Profile,
  pub readonly heights: Heights,
  hollows: List<Hollow>,
}

// Ink shades the white above and below it, so a hollow deepens by at most half a unit for each unit
// of height. That closes the mouth of a C, and the gap below the dot of an i.
pub fn Eye.look_at(self, take profile: Profile, heights: Heights) -> Edge {
  claim result.profile == old profile and result.heights == heights

  deepest = @deepest()
  var hollows: List<Hollow> = profile.insets.map(inset => min((inset else deepest) * fine, deepest))
  shade = @step * fine / 2
  for i in 1..hollows.size { hollows[i] = min(hollows[i], hollows[i - 1] + shade) }
  for i in reverse 1..hollows.size { hollows[i - 1] = min(hollows[i - 1], hollows[i] + shade) }
  Edge { profile, heights, hollows }
}

// Returns the white that two facing edges enclose when their bounds touch.
//
// Each hollow counts only as far as `depth`. But a channel that runs between the shapes from top to
// bottom is seen in full, so no band counts for less than the narrowest one. This is why the
// parallel sides of an A and a V close up further than their margins suggest.
pub fn Eye.white_between(self, first: Edge, second: Edge) -> Int {
  claim if first.heights.are_apart(second.heights) {
    result == @white_beside(first) + @white_beside(second)
  }

  // Shapes that share no height, such as a period and a quote, keep the room they'd give a stem.
  // The bands can't tell, since one shape may end in the band where the other begins.
  if first.heights.top <= second.heights.bottom or second.heights.top <= first.heights.bottom {
    return @white_beside(first) + @white_beside(second)
  }

  from = max(first.profile.first_band, second.profile.first_band)
  to = min(first.profile.end_band(), second.profile.end_band())
  (before, after) = (first.hollows_in(from, to), second.hollows_in(from, to))
  var channel = before[0] + after[0]
  for i, hollow in before { channel = min(channel, hollow + after[i]) }

  depth = @depth * fine
  @mean(
    from,
    to,
    band => max(channel, min(before[band - from], depth) + min(after[band - from], depth)),
  )
}

// Returns the margin that gives an edge its `share` of the white, when it faces a straight stem.
pub fn Eye.margin(self, edge: Edge, share: Int) -> Int { distance_for(share, @white_beside(edge)) }

// Returns how far apart two edges look on average, over the heights that either one reaches.
pub fn Eye.difference(self, one: Edge, other: Edge) -> Int {
  var total = 0, bands = 0
  for band in one.profile.first_band..one.profile.end_band() {
    total += (@hollow_at(one, band) - @hollow_at(other, band)).abs()
    bands += 1
  }

  for band in other.profile.first_band..other.profile.end_band() {
    if one.profile.first_band <= band < one.profile.end_band() { continue }
    total += @deepest() - @hollow_at(other, band)
    bands += 1
  }

  total / bands
}

// Returns the whole distance at which a pair comes nearest to enclosing the `wanted` white, given
// what it encloses when its bounds touch.
pub fn distance_for(wanted: Int, enclosed: Int) -> Int {
  claim 2 * (result * fine + enclosed - wanted).abs() <= fine

  (wanted - enclosed + fine / 2).floor_div(fine)
}

// Returns the white between an edge and a straight stem that touches its bounds.
fn Eye.white_beside(self, edge: Edge) -> Int {
  @mean(
    edge.profile.first_band,
    edge.profile.end_band(),
    band => min(@hollow_at(edge, band), @depth * fine),
  )
}

fn Edge.hollows_in(self, from: Int, to: Int) -> [Hollow] {
  @hollows[from - @profile.first_band..to - @profile.first_band]
}

// Not even a channel is seen any deeper, or a period could vanish beneath the arm of a T.
fn Eye.deepest(self) -> Int { 2 * @depth * fine }

fn Eye.mean(self, from: Int, to: Int, value_in: fn(Int) -> Int) -> Int {
  var total = 0, weights = 0
  for band in from..to {
    weight = if @body_start <= band < @body_end { body_weight } else { 1 }
    total += value_in(band) * weight
    weights += weight
  }

  total / weights
}

// Above and below a shape, the white is as deep as the eye looks.
fn Eye.hollow_at(self, edge: Edge, band: Int) -> Int {
  edge.hollows.get(band - edge.profile.first_band) else @deepest()
}
