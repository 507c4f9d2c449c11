// What a caller chooses, besides the shapes.

import ./units { Coordinate, Distance, Length, PositiveLength, Width }

// Two shapes by name, with `first` on the left, and the distance between their bounds.
pub data Pair { first: Text, second: Text, distance: Distance }

Pair is Shown {
  fn text(self) -> Text { "\"{@first}\" and \"{@second}\" at {@distance}" }
}

pub data Options {
  // The least white that any pair may have between its ink, measured sideways, in one band or in
  // two that adjoin.
  clearance: Length,
  // Distances to keep exactly. Each also holds for the other pairs with the same facing edges,
  // from the same two groups.
  fixed: List<Pair> = [],
  // The height of each sampled band. The default is 1/64 of the main reference pair's height.
  step: PositiveLength? = none,
  // How much of a hollow counts as white. The default is 3/16 of each reference pair's height.
  depth: Length? = none,
  // Shapes that the main reference doesn't space. The rest count as one more group.
  groups: List<Group> = [],
  // Any smaller margin is raised to this, except a blank's. Pairs that are fixed or spaced by white
  // keep their distances, so the table may need more corrections. A shape of set width slides
  // within its cell.
  least_margin: Coordinate? = none,
}

pub data Group { names: List<Text>, rule: GroupRule }

// The list after a width is the names of the group's blanks.
pub type GroupRule = reference(Pair) | width(Width, List<Text>)

// The shapes are spaced by a pair of their own, as capitals are by `H H`.
pub fn Group.with_reference(take names: List<Text>, take reference: Pair) -> Group {
  Group { names, rule: :reference(reference) }
}

// Each shape's margins and the width of its bounds add up to `width`, so that it stands in columns.
// `blanks` are new names, for shapes of that width with no ink, such as a space.
pub fn Group.with_width(
  take names: List<Text>,
  width: Width,
  take blanks: List<Text> = [],
) -> Group {
  Group { names, rule: :width(width, blanks) }
}

internal fn Group.blanks(self) -> [Text] {
  if @rule is :width(_, blanks) { blanks } else { [] }
}

internal fn Group.reference(self) -> Pair? {
  if @rule is :reference(pair) { pair } else { none }
}

// Returns the references and then the fixed pairs.
internal fn chosen_pairs(reference: Pair, options: Options) -> List<Pair> {
  claim every pair: Pair { result.has(pair) == is_chosen(pair, reference, options) }

  [reference] + options.groups.filter_map(group => group.reference()) + options.fixed
}

internal spec fn is_chosen(pair: Pair, reference: Pair, options: Options) -> Bool {
  pair == reference
    or options.fixed.has(pair)
    or any group in options.groups { group.rule == :reference(pair) }
}

internal spec fn Pair.names(self, name: Str) -> Bool { @first == name or @second == name }

internal spec fn Group.lists(self, name: Str) -> Bool { @names.has(name) or @blanks().has(name) }
