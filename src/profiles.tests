test "the closest distance is set by the band where the ink is nearest" {
  first = Profile { first_band: 0, insets: [0, 30, 50] }
  second = Profile { first_band: 1, insets: [25, 10, 0] }
  expect closest_distance(first, second, 5) == -50
}

test "shapes with no ink at the same height can't collide" {
  colon = Profile { first_band: 0, insets: [0, none, 0] }
  expect closest_distance(colon, Profile { first_band: each(-4, 1, 3), insets: [0] }, 5) is none
}
