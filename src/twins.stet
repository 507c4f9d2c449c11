// Twins are faces that differ only in their shapes' tops or bottoms.
//
// They're kept apart because a top or a bottom decides whether two shapes share a height, and how
// far a fixed distance spreads. But it seldom changes a distance, and where it changes none, the
// table should be just what it would be if the twins were one face.

import ./faces { Face, Samples }

// A face is its position. Each set of twins is led by its earliest face, and a face with no twin
// leads itself alone.
pub type Twins {
  // The leader of each face.
  leaders: List<Size>,
  // The other faces of each leader that has twins.
  followers: Map<Size, List<Size>>,
}

// Faces that are sampled the same aren't always twins, since a set width may give them different
// margins, and so different distances. That's why this key has the margin, where a class's doesn't.
pub fn Twins.find(faces: Set<Face>) -> Twins {
  var leader_by_key = Map<(Samples, Int), Size>(), twins = Twins { leaders: [], followers: Map() }
  for at in 0..faces.size {
    face = faces.key_at(at)
    leader = leader_by_key.get_or_insert((face.samples(), face.margin), at)
    twins.leaders.push(leader)
    if leader != at { twins.followers.get_or_insert(leader, []).push(at) }
  }

  twins
}

pub fn Twins.leader_of(self, face: Size) -> Size { @leaders[face] }

pub fn Twins.has_followers(self, face: Size) -> Bool { @followers.has(face) }

// Says that the test holds for a leader and for each of its followers.
pub fn Twins.all_led_by(self, leader: Size, test: fn(Size) -> Bool) -> Bool {
  if not test(leader) { return false }
  followers = @followers.get(leader) else return true
  followers.all(follower => test(follower))
}
