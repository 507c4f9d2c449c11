// Which shapes are spaced together, and by what rule.

import ./distances { Options, Pair, SpacingError }
import ./faces { Face, main_faces, own_faces }
import ./shapes { Shape }
import ./standards { Standard }
import ./units { Length, PositiveLength }

pub data Group { names: List<Text>, reference: Pair }

// The shapes are spaced by a pair of their own, as capitals are by `H H`.
pub fn Group.with_reference(take names: List<Text>, take reference: Pair) -> Group {
  Group { names, reference }
}

// The caller's groups, once they're checked and measured. A group is known by its position, and
// the shapes that no group lists have none.
internal type Grouping {
  internal readonly main: Standard,
  internal readonly members: Map<Text, Size>,
  internal readonly standards: List<Standard>,
}

internal fn Grouping.new(shapes: [Shape], reference: Pair, options: Options) -> Grouping
    fails SpacingError {
  members = members_of(options.groups, shapes)
  check_inside(reference, none, members)
  main = standard_for(reference, shapes, options.step, options.depth)

  var standards = List<Standard>()
  for at, group in options.groups {
    check_inside(group.reference, at, members)
    standards.push(standard_for(group.reference, shapes, main.eye.step, options.depth))
  }

  Grouping { main, members, standards }
}

// Returns a shape's left face and its right one.
internal fn Grouping.faces(self, shape: Shape) -> (Face, Face) {
  group = @members.get(shape.name) else return main_faces(shape, @main)
  own_faces(shape, @main, group, @standards[group])
}

// Returns the group of each name that's listed.
fn members_of(groups: [Group], shapes: [Shape]) -> Map<Text, Size> fails SpacingError {
  known = Set.of(shapes.map(shape => shape.name))
  var members = Map<Text, Size>()
  for at, group in groups {
    for name in group.names {
      if not known.has(name) { fail :unknown_shape(name) }
      if members.has(name) { fail :listed_twice(name) }
      members[name] = at
    }
  }

  members
}

fn check_inside(reference: Pair, group: Size?, members: Map<Text, Size>) fails SpacingError {
  if members.get(reference.first) != group or members.get(reference.second) != group {
    fail :outside_group(reference)
  }
}

fn standard_for(reference: Pair, shapes: [Shape], step: PositiveLength?, depth: Length?) -> Standard
    fails SpacingError {
  claim if succeeds { is_standard(result, reference, shapes, step, depth) }

  (first, second) = (find(shapes, reference.first), find(shapes, reference.second))
  Standard.new(first, second, reference.distance, step, depth)
}

fn find(shapes: [Shape], name: Str) -> read Shape fails SpacingError {
  shapes.first_where(shape => shape.name == name) else fail :unknown_shape(name)
}

// Says that each name is in the group that lists it, and that each group has the standard of its
// reference, in the main one's bands.
internal spec fn Grouping.follows(
  self,
  shapes: [Shape],
  reference: Pair,
  options: Options,
) -> Bool {
  is_roll_of(@members, options.groups)
    and is_standard(@main, reference, shapes, options.step, options.depth)
    and @standards.size == options.groups.size
    and every at in 0..@standards.size {
      is_standard(
        @standards[at],
        options.groups[at].reference,
        shapes,
        @main.eye.step,
        options.depth,
      )
    }
}

spec fn is_roll_of(members: Map<Text, Size>, groups: [Group]) -> Bool {
  (every name, at in members { at < groups.size and groups[at].names.has(name) })
    and every at in 0..groups.size {
      every name in groups[at].names { members.get(name) == at }
    }
}

// Says that the reference pair sets both the scale and the white.
spec fn is_standard(
  standard: Standard,
  reference: Pair,
  shapes: [Shape],
  step: PositiveLength?,
  depth: Length?,
) -> Bool {
  first = shapes.first_where(shape => shape.name == reference.first) else return false
  second = shapes.first_where(shape => shape.name == reference.second) else return false
  standard.is_scaled_to(first.bounds, second.bounds, step, depth)
    and standard.is_met_by(first, second, reference.distance)
}
