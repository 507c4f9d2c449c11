// Which shapes are spaced together, and by what rule.

import ./errors { SpacingError }
import ./faces { Face, cell_faces, fills, main_faces, own_faces }
import ./options { Group, GroupRule, Options, Pair }
import ./profiles { Profile }
import ./shapes { Heights, Shape }
import ./standards { Standard, have_their_margins }
import ./units { Coordinate, Length, PositiveLength, Width }

// A group's rule, once any reference is measured.
internal type Spacing = standard(Standard) | width(Width)

// The caller's groups, once they're checked and measured. A group is known by its position, and
// the shapes that no group lists have none.
internal type Grouping {
  internal readonly main: Standard,
  internal readonly members: Map<Text, Size>,
  internal readonly spacings: List<Spacing>,
}
  claim every _, group in @members { group < @spacings.size }
  claim every spacing in @spacings {
    if spacing is :standard(own) { own.eye.step == @main.eye.step }
  }

internal fn Grouping.new(shapes: [Shape], reference: Pair, options: Options) -> Grouping
    fails SpacingError {
  claim if succeeds { result.follows(shapes, reference, options) }
  claim if fails problem {
    is_grouping_fault(problem, shapes, reference, options.groups)
  }

  members = members_of(options.groups, shapes)
  check_inside(reference, none, members)
  main = standard_for(reference, shapes, options.step, options.depth)

  var spacings = List<Spacing>()
  for at, group in options.groups {
    invariant spacings.size == at
    invariant every done in 0..at {
      spacings[done].follows(options.groups[done].rule, shapes, main.eye.step, options.depth)
        and if options.groups[done].rule is :reference(own) { is_inside(own, done, members) }
    }

    spacings.push(match group.rule {
      :reference(own) => {
        check_inside(own, at, members)
        :standard(standard_for(own, shapes, main.eye.step, options.depth))
      }
      :width(width, _) => :width(width)
    })
  }

  Grouping { main, members, spacings }
}

// Returns a shape's left face and its right one.
internal fn Grouping.faces(self, shape: Shape, least_margin: Coordinate?) -> (Face, Face) {
  claim @are_faces_of(shape, least_margin, result.0, result.1)

  group = @members.get(shape.name) else return main_faces(shape, @main, least_margin)
  match @spacings[group] {
    :standard(own) => own_faces(shape, @main, group, own, least_margin)
    :width(width) => cell_faces(shape, @main, group, width, least_margin)
  }
}

// Returns the group of each name that's listed.
fn members_of(groups: [Group], shapes: [Shape]) -> Map<Text, Size> fails SpacingError {
  claim if succeeds {
    is_membership_of(result, groups) and has_good_names(groups, shapes)
  }

  claim if fails problem { is_name_fault(problem, groups, shapes) }

  known = Set.of(shapes.map(shape => shape.name))
  var members = Map<Text, Size>()
  for at, group in groups {
    invariant is_membership_of(members, groups[..at]) and has_good_names(groups[..at], shapes)

    if group.names.first_where(name => not known.has(name)) is some(name) {
      fail :unknown_shape(name)
    }

    if group.blanks().first_where(name => known.has(name)) is some(name) {
      fail :duplicate_name(name)
    }

    enroll(edit members, group.names + group.blanks(), at)
  }

  members
}

fn enroll(edit members: Map<Text, Size>, names: [Text], group: Size) fails SpacingError {
  claim if succeeds {
    not any name in names { (old members).has(name) or is_repeated(name, names) }
  }

  claim if succeeds {
    every name: Text {
      members.get(name) == if names.has(name) { some(group) } else { (old members).get(name) }
    }
  }

  claim if fails problem {
    problem is :listed_twice(name)
      and names.has(name)
      and ((old members).has(name) or is_repeated(name, names))
  }

  for at, name in names {
    invariant every other: Text {
      members.get(other)
        == if names[..at].has(other) { some(group) } else { (old members).get(other) }
    }

    if members.has(name) { fail :listed_twice(name) }
    members[name] = group
  }
}

fn check_inside(reference: Pair, group: Size?, members: Map<Text, Size>) fails SpacingError {
  if members.get(reference.first) != group or members.get(reference.second) != group {
    fail :outside_group(reference)
  }
}

fn standard_for(reference: Pair, shapes: [Shape], step: PositiveLength?, depth: Length?) -> Standard
    fails SpacingError {
  claim if succeeds { is_standard(result, reference, shapes, step, depth) }
  claim if fails problem {
    problem is :unknown_shape(name) and reference.names(name) and not has_shape(shapes, name)
  }

  (first, second) = (find(shapes, reference.first), find(shapes, reference.second))
  Standard.new(first, second, reference.distance, step, depth)
}

fn find(shapes: [Shape], name: Str) -> read Shape fails SpacingError {
  shapes.first_where(shape => shape.name == name) else fail :unknown_shape(name)
}

// Says that each name is in the group that lists it, that each reference is inside its group, and
// that each group has its width, or the standard of its reference in the main one's bands.
internal spec fn Grouping.follows(
  self,
  shapes: [Shape],
  reference: Pair,
  options: Options,
) -> Bool {
  is_membership_of(@members, options.groups)
    and has_good_names(options.groups, shapes)
    and is_inside(reference, none, @members)
    and is_standard(@main, reference, shapes, options.step, options.depth)
    and @spacings.size == options.groups.size
    and every at in 0..@spacings.size {
      @spacings[at].follows(options.groups[at].rule, shapes, @main.eye.step, options.depth)
        and if options.groups[at].rule is :reference(own) { is_inside(own, at, @members) }
    }
}

// Says that these are the shape's faces. Its margins are those of its group's standard, raised to
// any least margin, or else they fill the group's width.
internal spec fn Grouping.are_faces_of(
  self,
  shape: Shape,
  least_margin: Coordinate?,
  left: Face,
  right: Face,
) -> Bool {
  (left_profile, right_profile) = shape.sample(@main.eye.step)
  (group, heights) = (@members.get(shape.name), shape.heights())
  @is_face_for(group, left_profile, heights, left)
    and @is_face_for(group, right_profile, heights, right)
    and have_their_margins(left.main_view, right.main_view)
    and if @width_of(group) is some(width) {
      fills(shape.bounds, left, right, width, least_margin)
    } else {
      have_their_margins(left.view(), right.view())
        and left.is_raised_to(least_margin)
        and right.is_raised_to(least_margin)
    }
}

// Says that, apart from its margins, the face is what the group makes of the profile and heights.
spec fn Grouping.is_face_for(
  self,
  group: Size?,
  profile: Profile,
  heights: Heights,
  face: Face,
) -> Bool {
  face.group() == group
    and face.has_set_width() == (@width_of(group) is not none)
    and face.main_view.is_of(profile, heights, @main)
    and face.view().is_of(profile, heights, @standard_of(group))
}

internal spec fn Grouping.standard_of(self, group: Size?) -> Standard {
  if group is some(at) and @spacings.get(at) is some(:standard(own)) { own } else { @main }
}

internal spec fn Grouping.width_of(self, group: Size?) -> Width? {
  if group is some(at) and @spacings.get(at) is some(:width(width)) { width } else { none }
}

spec fn Spacing.follows(
  self,
  rule: GroupRule,
  shapes: [Shape],
  step: PositiveLength,
  depth: Length?,
) -> Bool {
  match rule {
    :reference(own) =>
      self is :standard(standard) and is_standard(standard, own, shapes, step, depth)
    :width(width, _) => self == :width(width)
  }
}

internal spec fn is_membership_of(members: Map<Text, Size>, groups: [Group]) -> Bool {
  (every name, at in members { at < groups.size and groups[at].lists(name) })
    and every at in 0..groups.size {
      every name: Text {
        if groups[at].lists(name) { members.get(name) == at }
      }
    }
}

spec fn is_inside(reference: Pair, group: Size?, members: Map<Text, Size>) -> Bool {
  members.get(reference.first) == group and members.get(reference.second) == group
}

// Says that each group's shapes are known, that its blanks aren't, and that it repeats no name.
internal spec fn has_good_names(groups: [Group], shapes: [Shape]) -> Bool {
  every group in groups {
    (every name in group.names { has_shape(shapes, name) })
      and (every name in group.blanks() { not has_shape(shapes, name) })
      and every name: Text { not is_repeated(name, group.names + group.blanks()) }
  }
}

// Says that the refusal has its cause in the groups or the main reference.
internal spec fn is_grouping_fault(
  problem: SpacingError,
  shapes: [Shape],
  reference: Pair,
  groups: [Group],
) -> Bool {
  is_name_fault(problem, groups, shapes)
    or (problem is :unknown_shape(name) and reference.names(name) and not has_shape(shapes, name))
    or (problem is :outside_group(pair) and any group in groups {
      (pair == reference and (group.lists(pair.first) or group.lists(pair.second)))
        or (group.rule == :reference(pair)
          and not (group.lists(pair.first) and group.lists(pair.second)))
    })
}

spec fn is_name_fault(problem: SpacingError, groups: [Group], shapes: [Shape]) -> Bool {
  any at in 0..groups.size {
    group = groups[at]
    match problem {
      :unknown_shape(name) => group.names.has(name) and not has_shape(shapes, name)
      :duplicate_name(name) => group.blanks().has(name) and has_shape(shapes, name)
      :listed_twice(name) => is_repeated(name, group.names + group.blanks())
        or (group.lists(name) and any earlier in 0..at { groups[earlier].lists(name) })
      else => false
    }
  }
}

internal spec fn has_shape(shapes: [Shape], name: Str) -> Bool {
  any shape in shapes { shape.name == name }
}

spec fn is_repeated(name: Str, names: [Text]) -> Bool {
  any later in 0..names.size {
    names[later] == name and any earlier in 0..later { names[earlier] == name }
  }
}

// Says that the reference pair sets both the scale and the white.
internal spec fn is_standard(
  standard: Standard,
  reference: Pair,
  shapes: [Shape],
  step: PositiveLength?,
  depth: Length?,
) -> Bool {
  any first in 0..shapes.size {
    any second in 0..shapes.size {
      (shapes[first].name, shapes[second].name) == (reference.first, reference.second)
        and standard.is_scaled_to(shapes[first].bounds, shapes[second].bounds, step, depth)
        and standard.is_met_by(shapes[first], shapes[second], reference.distance)
    }
  }
}
