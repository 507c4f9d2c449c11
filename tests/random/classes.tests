// Which edges share a class, and what leaves the classes and their corrections alone.

import spacing { Distances, Shape, Table }
import /src/samples { polygon }
import ../small_font { box, in_cells, pair, settings }

type Inset = Int where 0 <= it <= 8
type Nudge = Int where 0 <= it <= 9

// A box whose sides are set back above its foot, in fives. There are few of these, so that many
// edges are the same or just alike enough. No nudge changes how an edge is sampled.
data Bracket { left: Inset, right: Inset, wider: Nudge, shorter: Nudge, lifted: Nudge }

fn drawn(brackets: [Bracket]) -> List<Shape> {
  List.filled_by(brackets.size, at => {
    bracket = brackets[at]
    (width, bottom, top) = (400 + bracket.wider, bracket.lifted, 480 - bracket.shorter)
    (left, right) = (5 * bracket.left, width - 5 * bracket.right)
    foot = [(0, 10), (0, bottom), (width, bottom), (width, 10)]
    polygon("{at}", foot + [(right, 10), (right, top), (left, top), (left, 10)])
  })
}

fn share_a_class(classes: [List<Text>], one: Int, other: Int) -> Bool {
  classes.any(class => class.has("{one}") and class.has("{other}"))
}

test "edges of one group that are sampled the same are in one class" (
  brackets: [Bracket; 12],
  room: u8?,
) {
  distances = if room is some(more) {
    in_cells(drawn(brackets), 560 + Int(more))
  } else {
    Distances.measure(drawn(brackets), pair("0 0", 100), settings)
  }

  table = Table.condense(distances, 0)
  for i, one in brackets {
    for j, other in brackets {
      if one.left == other.left { expect share_a_class(table.left_classes(), i, j) }
      if one.right == other.right { expect share_a_class(table.right_classes(), i, j) }
    }
  }
}

test "tops and bottoms that change no distance change nothing in the table" (
  brackets: [Bracket; 12],
  tolerance: Nudge,
) {
  level = brackets.map(bracket => Bracket { ..bracket, shorter: 0, lifted: 0 })
  [one, other] = [drawn(brackets), drawn(level)].map(shapes => {
    // The reference is taller, so that it spreads to none of them.
    Table.condense(
      Distances.measure([box("H", 500, 640)] + shapes, pair("H H", 60), settings),
      tolerance,
    )
  }) else panic("there are two")

  expect one.corrections() == other.corrections() and one.exceptions() == other.exceptions()
}

test "changing a set width changes no class" (brackets: [Bracket; 12], rooms: [u8; 2]) {
  [one, other] = rooms.map(room => Table.condense(in_cells(drawn(brackets), 560 + Int(room)), 0))
    else panic("there are two")
  expect one.left_classes() == other.left_classes() and one.right_classes() == other.right_classes()
}
