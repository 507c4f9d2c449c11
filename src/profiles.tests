test "the closest distance is set by the nearest ink in one band or two that adjoin" {
  first = Profile { first_band: 0, insets: [0, 30, 50] }
  (first_band, closest) = each((-3, 5), (-1, 5), (0, -5), (1, -20), (2, -50), (3, -70))
  expect closest_distance(first, Profile { first_band, insets: [25, 10, 0] }, 5) == closest
}

test "shapes with a whole band between their ink can't collide" {
  colon = Profile { first_band: 0, insets: [0, none, none, none, 0] }
  expect closest_distance(colon, Profile { first_band: each(-2, 2, 6), insets: [0] }, 5) is none
  expect closest_distance(colon, Profile { first_band: each(-1, 1, 3, 5), insets: [0] }, 5) == 5
}
