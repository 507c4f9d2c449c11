// Which edges share a class.

import spacing { Shape, Table }
import /src/samples { polygon }
import ./small_font { in_cells, margins }

// A box whose left side is set back by `inset`, above a foot that's 10 high.
fn footed(name: Str, inset: Int, width: Int) -> Shape {
  polygon(name, [(0, 0), (width, 0), (width, 480), (inset, 480), (inset, 10), (0, 10)])
}

test "two shapes with the same edge share a class, even if a set width gives them other margins" {
  shapes = [footed("a", 0, 400), footed("b", 15, 400), footed("c", 25, 400), footed("d", 15, 401)]
  expect Table.condense(in_cells(shapes, each(559..=563)), 0).left_classes()
    == [["n"], ["a", "b", "d"], ["c"]]
  expect margins(in_cells(shapes, 560), "b") == (73, 87)
  expect margins(in_cells(shapes, 560), "d") == (72, 87)
}
