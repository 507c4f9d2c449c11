import ./plain { plain_difference }
import ./profiles { Profile }
import ./shapes { Heights }
import ./standards { Standard, View }
import ./units { Length }
import ./white { Edge, Eye }

const eye = Eye { step: 100, depth: 50, body_start: 0, body_end: 3 }

fn seen(profile: Profile) -> Edge {
  heights = Heights { bottom: profile.first_band * eye.step, top: profile.end_band() * eye.step }
  eye.look_at(profile, heights)
}

fn classes_of(edges: Set<Edge>) -> Classes {
  standard = Standard { eye, white: 0 }
  views = edges.map(edge => View { standard, edge, margin: 0 })
  Classes.group(Set.of(views.map(main_view => Face { role: :ungrouped, main_view, margin: 0 })))
}

fn bowls(insets: [Int]) -> Set<Edge> {
  Set.of(insets.map(inset => seen(Profile { first_band: 0, insets: [inset, 0, inset] })))
}

test "an edge joins the nearest class, if it's near enough" {
  classes = classes_of(bowls([0, 20, 45, 5, 12]))
  expect classes.of_face == [0, 1, 2, 0, 1]
  expect classes.members == [[0, 3], [1, 4], [2]]
}

expect classes_of(bowls([0, 10, 20, 30, 40])).of_face == [0, 0, 1, 1, 2]

// A fifth of the depth is 10, and two of a bowl's three bands have the inset.
expect classes_of(bowls([0, 15])).of_face == [0, 0]
expect classes_of(bowls([0, 16])).of_face == [0, 1]

test "stems of different heights aren't alike, whichever comes first" {
  short = seen(Profile { first_band: each(0, 1), insets: [0, 0] })
  tall = seen(Profile { first_band: 0, insets: [0, 0, 0] })
  expect classes_of(Set.of(each([short, tall], [tall, short]))).of_face == [0, 1]
}

type Bands = Int where 0 <= it <= 3

// An edge that starts at any height, and reaches from one to four bands.
data Mark { first_band: i8, insets: [u8?; 3], more_bands: Bands }

fn Mark.profile(self) -> Profile {
  insets: List<Length?> = @insets[..@more_bands].map(inset => inset.map(depth => Int(depth)))
  Profile { first_band: @first_band, insets: insets + [some(0)] }
}

test "an edge is like the first of its class, and no two firsts are alike" (marks: [Mark; 8]) {
  edges = Set.of(marks.map(mark => seen(mark.profile())))
  profiles = edges.map(edge => edge.profile)
  classes = classes_of(edges).members
  limit = F64(eye.depth) / 5.0
  for at, class in classes {
    first = profiles[class[0]]

    // The mean is rounded down to sixteenths.
    expect class.all(member => plain_difference(eye, first, profiles[member]) < limit + 1.0 / 16.0)
    expect classes[..at].all(earlier => plain_difference(eye, profiles[earlier[0]], first) > limit)
  }
}
