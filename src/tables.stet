// Distances, condensed to a margin on each side of each shape and corrections for some pairs.

import ./classes { Classes, shared_correction }
import ./distances { Distances, Leeway, Sides, SpacingError }
import ./units { Length }
import ./white { Edge }

// The white to leave on each side of a shape's bounds. An open side may have a negative margin.
pub data Margins { left: Int, right: Int }

// An amount to add between any shape of one class and any shape of another. The first is a position
// in `Table.right_classes()`, and the second in `Table.left_classes()`.
pub data Correction { first_class: Size, second_class: Size, amount: Int }

// An amount to add between some shapes in place of their classes' correction, so it may be 0. The
// shapes in each list have identical facing edges.
pub data Exception { first: List<Text>, second: List<Text>, amount: Int }

pub type Table {
  shapes: Map<Text, Sides>,
  left: Side,
  right: Side,
  // These go by the first shape's right side, and then the second one's left. A pair of classes has
  // a correction, and a pair of edges may have an exception, which is used in its place.
  class_amounts: Map<(Size, Size), Int>,
  edge_amounts: Map<(Size, Size), Int>,
}

// The margins and classes of all the left edges, or of all the right ones.
type Side { margins: List<Int>, classes: Classes }

// A larger tolerance gives a shorter list of corrections.
pub fn Table.condense(distances: Distances, tolerance: Length) -> Table {
  var table = Table {
    shapes: distances.shapes,
    left: Side.new(distances.left_edges, distances),
    right: Side.new(distances.right_edges, distances),
    class_amounts: Map(),
    edge_amounts: Map(),
  }

  table.add_corrections(distances, tolerance)
  table.add_exceptions(distances, tolerance)
  table
}

fn Side.new(edges: Set<Edge>, distances: Distances) -> Side {
  Side {
    margins: edges.map(edge => distances.eye.margin(edge, distances.white)),
    classes: Classes.group(edges, distances.eye),
  }
}

fn Table.add_corrections(edit self, distances: Distances, tolerance: Length) {
  for right_class, rights in @right.classes.members {
    for left_class, lefts in @left.classes.members {
      var pairs = List<Leeway>()
      for right in rights {
        for left in lefts {
          pairs.push(distances.leeway(right, left, tolerance).minus(@margins_between(right, left)))
        }
      }

      amount = shared_correction(pairs)
      if amount != 0 { @class_amounts[(right_class, left_class)] = amount }
    }
  }
}

// Mends every pair that the margins and classes leave outside its leeway. So those only decide how
// short the table is, and never whether it's right.
fn Table.add_exceptions(edit self, distances: Distances, tolerance: Length) {
  for right in 0..distances.right_edges.size {
    for left in 0..distances.left_edges.size {
      wanted = distances.leeway(right, left, tolerance).minus(@margins_between(right, left))
      if not wanted.allows(@class_correction(right, left)) {
        @edge_amounts[(right, left)] = wanted.ideal
      }
    }
  }
}

fn Table.margins_between(self, right: Size, left: Size) -> Int {
  @right.margins[right] + @left.margins[left]
}

fn Table.class_correction(self, right: Size, left: Size) -> Int {
  @class_amounts.get((@right.classes.of_edge[right], @left.classes.of_edge[left])) else 0
}

// Like the two methods below, this returns none if a name is unknown.
pub fn Table.margins(self, name: Str) -> Margins? {
  sides = try @shapes.get(name)
  Margins { left: @left.margins[sides.left], right: @right.margins[sides.right] }
}

// Returns what to add to a pair's facing margins. It's 0 for most pairs.
pub fn Table.correction(self, first: Str, second: Str) -> Int? {
  (right, left) = ((try @shapes.get(first)).right, (try @shapes.get(second)).left)
  @edge_amounts.get((right, left)) else @class_correction(right, left)
}

// Returns the distance between a pair's bounds.
pub fn Table.distance(self, first: Str, second: Str) -> Int? {
  (try @margins(first)).right + (try @correction(first, second)) + (try @margins(second)).left
}

// Sets shapes in a row that starts at x = 0, and returns what to add to each one's x coordinates.
pub fn Table.place(self, names: [Str]) -> List<Int> fails SpacingError {
  var offsets = List<Int>(), x = 0
  for at, name in names {
    sides = @shapes.get(name) else fail :unknown_shape(name)
    x += if at == 0 {
      @left.margins[sides.left]
    } else {
      @distance(names[at - 1], name) else panic("both were found")
    }

    offsets.push(x - sides.bounds.left)
    x += sides.bounds.right - sides.bounds.left
  }

  offsets
}

// Returns the names of the shapes whose left edges are alike, for each class.
pub fn Table.left_classes(self) -> List<List<Text>> {
  @names_by(@left.classes.members.size, sides => @left.classes.of_edge[sides.left])
}

// Returns the names of the shapes whose right edges are alike, for each class.
pub fn Table.right_classes(self) -> List<List<Text>> {
  @names_by(@right.classes.members.size, sides => @right.classes.of_edge[sides.right])
}

pub fn Table.corrections(self) -> List<Correction> {
  @class_amounts.map(((first_class, second_class), amount) => Correction {
    first_class,
    second_class,
    amount,
  })
}

// No pair of shapes is in more than one exception.
pub fn Table.exceptions(self) -> List<Exception> {
  firsts = @names_by(@right.margins.size, sides => sides.right)
  seconds = @names_by(@left.margins.size, sides => sides.left)
  @edge_amounts.map(((right, left), amount) => Exception {
    first: firsts[right],
    second: seconds[left],
    amount,
  })
}

fn Table.names_by(self, group_count: Size, group_of: fn(Sides) -> Size) -> List<List<Text>> {
  var groups = List.filled(group_count, List<Text>())
  for name, sides in @shapes { groups[group_of(sides)].push(name) }
  groups
}
