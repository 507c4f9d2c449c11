// How much white the eye sees between two shapes.
//
// White is an area divided by the height that the two shapes share, so it's a mean width. That lets
// a pair of capitals be compared with a pair of small letters. It's the distance between the
// shapes' bounds, plus what their hollows add.

import ./profiles { Profile }
import ./units { Length, PositiveLength, max_coordinate }

// White is counted in sixteenths of a unit, so that it's accurate even for a pixel font.
pub const fine = 16

type Hollow = Int where 0 <= it <= 2 * max_coordinate * fine

// `step` is the height of a band, and `depth` is how far the eye looks into a hollow.
pub data Eye { step: PositiveLength, depth: Length }

// A profile, and how deep each of its bands looks.
pub type Edge { pub readonly profile: Profile, hollows: List<Hollow> }

// A hollow is discounted in two ways. It looks no deeper than `depth`. And ink shades the white
// above and below it, so a hollow deepens by at most half a unit for each unit of height. That
// closes the mouth of a C, and the gap below the dot of an i.
pub fn Eye.look_at(self, take profile: Profile) -> Edge {
  claim result.profile == old profile

  var hollows: List<Hollow> = profile.insets.map(inset => min(inset else @depth, @depth) * fine)
  shade = @step * fine / 2
  for i in 1..hollows.size { hollows[i] = min(hollows[i], hollows[i - 1] + shade) }
  for i in reverse 1..hollows.size { hollows[i - 1] = min(hollows[i - 1], hollows[i] + shade) }
  Edge { profile, hollows }
}

// Returns the white that two facing edges enclose when their bounds touch.
//
// The eye judges a gap from its narrowest part, so a band counts for only a little more than that
// one. This is why the parallel sides of an A and a V close up further than either does on an H.
pub fn Eye.white_between(self, first: Edge, second: Edge) -> Int {
  from = max(first.profile.first_band, second.profile.first_band)
  to = min(first.profile.end_band(), second.profile.end_band())
  if from >= to { return 0 }

  (before, after) = (first.hollows_in(from, to), second.hollows_in(from, to))
  var narrowest = before[0] + after[0]
  for i, hollow in before { narrowest = min(narrowest, hollow + after[i]) }

  widest = narrowest + @depth * fine * 2 / 3
  var total = 0
  for i, hollow in before { total += min(hollow + after[i], widest) }
  total / before.size
}

// Returns the margin that gives an edge half of the `wanted` white, when it faces a straight stem.
pub fn Eye.margin(self, edge: Edge, wanted: Int) -> Int {
  stem = @look_at(Profile { ..edge.profile, insets: List.filled(edge.hollows.size, some(0)) })
  distance_for(wanted / 2, @white_between(edge, stem))
}

// Returns the whole distance at which a pair comes nearest to enclosing the `wanted` white, given
// what it encloses when its bounds touch.
pub fn distance_for(wanted: Int, enclosed: Int) -> Int {
  claim 2 * (result * fine + enclosed - wanted).abs() <= fine

  (wanted - enclosed + fine / 2).floor_div(fine)
}

fn Edge.hollows_in(self, from: Int, to: Int) -> [Hollow] {
  @hollows[from - @profile.first_band..to - @profile.first_band]
}
