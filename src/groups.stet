// Which shapes are spaced together, and by what rule.

import ./distances { Options, Pair, SpacingError }
import ./faces { Face, cell_faces, main_faces, own_faces }
import ./shapes { Shape }
import ./standards { Standard }
import ./units { Length, PositiveLength, Width }

pub data Group { names: List<Text>, rule: GroupRule }

// The list after a width is the names of the group's blanks.
pub type GroupRule = reference(Pair) | width(Width, List<Text>)

// The shapes are spaced by a pair of their own, as capitals are by `H H`.
pub fn Group.with_reference(take names: List<Text>, take reference: Pair) -> Group {
  Group { names, rule: :reference(reference) }
}

// Each shape's margins and the width of its bounds add up to `width`, so that it stands in columns.
// `blanks` are new names, for shapes of that width with no ink, such as a space.
pub fn Group.with_width(
  take names: List<Text>,
  width: Width,
  take blanks: List<Text> = [],
) -> Group {
  Group { names, rule: :width(width, blanks) }
}

internal fn Group.reference(self) -> Pair? {
  if @rule is :reference(pair) { pair } else { none }
}

// A group's rule, once any reference is measured.
internal type Spacing = standard(Standard) | width(Width)

// The caller's groups, once they're checked and measured. A group is known by its position, and
// the shapes that no group lists have none.
internal type Grouping {
  internal readonly main: Standard,
  internal readonly members: Map<Text, Size>,
  internal readonly spacings: List<Spacing>,
}

internal fn Grouping.new(shapes: [Shape], reference: Pair, options: Options) -> Grouping
    fails SpacingError {
  members = members_of(options.groups, shapes)
  check_inside(reference, none, members)
  main = standard_for(reference, shapes, options.step, options.depth)

  var spacings = List<Spacing>()
  for at, group in options.groups {
    spacings.push(match group.rule {
      :reference(own) => {
        check_inside(own, at, members)
        :standard(standard_for(own, shapes, main.eye.step, options.depth))
      }
      :width(width, _) => :width(width)
    })
  }

  Grouping { main, members, spacings }
}

// Returns a shape's left face and its right one.
internal fn Grouping.faces(self, shape: Shape) -> (Face, Face) {
  group = @members.get(shape.name) else return main_faces(shape, @main)
  match @spacings[group] {
    :standard(own) => own_faces(shape, @main, group, own)
    :width(width) => cell_faces(shape, @main, group, width)
  }
}

// Returns the group of each name that's listed.
fn members_of(groups: [Group], shapes: [Shape]) -> Map<Text, Size> fails SpacingError {
  known = Set.of(shapes.map(shape => shape.name))
  var members = Map<Text, Size>()
  for at, group in groups {
    for name in group.names {
      if not known.has(name) { fail :unknown_shape(name) }
      enroll(edit members, name, at)
    }

    :width(_, blanks) = group.rule else continue
    for name in blanks {
      if known.has(name) { fail :duplicate_name(name) }
      enroll(edit members, name, at)
    }
  }

  members
}

fn enroll(edit members: Map<Text, Size>, name: Str, group: Size) fails SpacingError {
  if members.has(name) { fail :listed_twice(name) }
  members[name] = group
}

fn check_inside(reference: Pair, group: Size?, members: Map<Text, Size>) fails SpacingError {
  if members.get(reference.first) != group or members.get(reference.second) != group {
    fail :outside_group(reference)
  }
}

fn standard_for(reference: Pair, shapes: [Shape], step: PositiveLength?, depth: Length?) -> Standard
    fails SpacingError {
  claim if succeeds { is_standard(result, reference, shapes, step, depth) }

  (first, second) = (find(shapes, reference.first), find(shapes, reference.second))
  Standard.new(first, second, reference.distance, step, depth)
}

fn find(shapes: [Shape], name: Str) -> read Shape fails SpacingError {
  shapes.first_where(shape => shape.name == name) else fail :unknown_shape(name)
}

// Says that each name is in the group that lists it, and that each group has its width, or the
// standard of its reference in the main one's bands.
internal spec fn Grouping.follows(
  self,
  shapes: [Shape],
  reference: Pair,
  options: Options,
) -> Bool {
  is_roll_of(@members, options.groups)
    and is_standard(@main, reference, shapes, options.step, options.depth)
    and @spacings.size == options.groups.size
    and every at in 0..@spacings.size {
      match options.groups[at].rule {
        :reference(own) => @spacings[at] is :standard(standard)
          and is_standard(standard, own, shapes, @main.eye.step, options.depth)
        :width(width, _) => @spacings[at] == :width(width)
      }
    }
}

internal spec fn Group.lists(self, name: Str) -> Bool { @names.has(name) or @has_blank(name) }

internal spec fn Group.has_blank(self, name: Str) -> Bool {
  @rule is :width(_, blanks) and blanks.has(name)
}

spec fn is_roll_of(members: Map<Text, Size>, groups: [Group]) -> Bool {
  (every name, at in members { at < groups.size and groups[at].lists(name) })
    and every at in 0..groups.size {
      every name: Text {
        if groups[at].lists(name) { members.get(name) == at }
      }
    }
}

// Says that the reference pair sets both the scale and the white.
spec fn is_standard(
  standard: Standard,
  reference: Pair,
  shapes: [Shape],
  step: PositiveLength?,
  depth: Length?,
) -> Bool {
  first = shapes.first_where(shape => shape.name == reference.first) else return false
  second = shapes.first_where(shape => shape.name == reference.second) else return false
  standard.is_scaled_to(first.bounds, second.bounds, step, depth)
    and standard.is_met_by(first, second, reference.distance)
}
