// Which edges share a class, and what leaves the classes and their corrections alone.

import spacing { Distances, Group, Options, Shape, Table }
import /src/samples { polygon }
import ./small_font { box, font_of, margins, pair, settings }

// A box whose left side is set back by `inset`, above a foot that's 10 high.
fn footed(name: Str, inset: Int, width: Int) -> Shape {
  polygon(name, [(0, 0), (width, 0), (width, 480), (inset, 480), (inset, 10), (0, 10)])
}

fn in_cells(shapes: [Shape], width: Int) -> Distances {
  groups = [Group.with_width(shapes.map(shape => shape.name), width)]
  font_of(shapes, Options { ..settings, groups })
}

test "two shapes with the same edge share a class, even if a set width gives them other margins" {
  shapes = [footed("a", 0, 400), footed("b", 15, 400), footed("c", 25, 400), footed("d", 15, 401)]
  expect Table.condense(in_cells(shapes, each(559..=563)), 0).left_classes()
    == [["n"], ["a", "b", "d"], ["c"]]
  expect margins(in_cells(shapes, 560), "b") == (73, 87)
  expect margins(in_cells(shapes, 560), "d") == (72, 87)
}

type Inset = Int where 0 <= it <= 8
type Nudge = Int where 0 <= it <= 9

// A box whose sides are set back above its foot, in fives. There are few of these, so that many
// edges are the same or just alike enough. No nudge changes how an edge is sampled.
data Block { left: Inset, right: Inset, wider: Nudge, shorter: Nudge, lifted: Nudge }

fn drawn(blocks: [Block]) -> List<Shape> {
  List.filled_by(blocks.size, at => {
    block = blocks[at]
    (width, bottom, top) = (400 + block.wider, block.lifted, 480 - block.shorter)
    (left, right) = (5 * block.left, width - 5 * block.right)
    foot = [(0, 10), (0, bottom), (width, bottom), (width, 10)]
    polygon("{at}", foot + [(right, 10), (right, top), (left, top), (left, 10)])
  })
}

fn share_a_class(classes: [List<Text>], one: Int, other: Int) -> Bool {
  classes.any(class => class.has("{one}") and class.has("{other}"))
}

test "edges of one group that are sampled the same are in one class" (
  blocks: [Block; 12],
  room: u8?,
) {
  distances = if room is some(more) {
    in_cells(drawn(blocks), 560 + Int(more))
  } else {
    Distances.measure(drawn(blocks), pair("0 0", 100), settings)
  }

  table = Table.condense(distances, 0)
  for i, one in blocks {
    for j, other in blocks {
      if one.left == other.left { expect share_a_class(table.left_classes(), i, j) }
      if one.right == other.right { expect share_a_class(table.right_classes(), i, j) }
    }
  }
}

test "tops and bottoms that change no distance change nothing in the table" (
  blocks: [Block; 12],
  tolerance: Nudge,
) {
  level = blocks.map(block => Block { ..block, shorter: 0, lifted: 0 })
  [one, other] = [drawn(blocks), drawn(level)].map(shapes => {
    // The reference is taller, so that it spreads to none of them.
    Table.condense(
      Distances.measure([box("H", 500, 640)] + shapes, pair("H H", 60), settings),
      tolerance,
    )
  }) else panic("there are two")

  expect one.corrections() == other.corrections() and one.exceptions() == other.exceptions()
}

test "changing a set width changes no class" (blocks: [Block; 12], rooms: [u8; 2]) {
  [one, other] = rooms.map(room => Table.condense(in_cells(drawn(blocks), 560 + Int(room)), 0))
    else panic("there are two")
  expect one.left_classes() == other.left_classes() and one.right_classes() == other.right_classes()
}
