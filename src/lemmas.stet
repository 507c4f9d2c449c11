// The steps that lead to the laws in proved.stet. Nothing here is a promise to the caller.

part of proved

// Says what `Distances.measure` claims of its result.
spec fn Job.is_measured_in(self, distances: Distances) -> Bool {
  catalog = distances.catalog
  catalog.has_measured(@shapes, @reference, @options)
    and has_unique_names(@shapes)
    and catalog.has_blanks(@options.groups)
    and catalog.has_set_widths_apart_from(@shapes)
    and are_wide_enough(catalog, @options.groups)
    and distances.fixes_only(@reference, @options)
    and every pair: Pair {
      if is_chosen(pair, @reference, @options) { has_fixed(catalog, distances.fixed, pair) }
    }
}

// Says that the shape at this position is in the group.
spec fn Job.has_member(self, at: Size, group: Size?) -> Bool {
  at < @shapes.size and @is_in(@shapes[at].name, group)
}

// Says that each shape of the pair is in its group, and that both groups have a reference.
spec fn Job.spaces_by_white(self, pair: (Size, Size), groups: (Size?, Size?)) -> Bool {
  @has_member(pair.0, groups.0)
    and @has_member(pair.1, groups.1)
    and @reference_of(groups.0) is not none
    and @reference_of(groups.1) is not none
}

// Says what `Table.condense` claims of the margins, the profiles and the pairs of set width.
spec fn is_condensed(table: Table, distances: Distances) -> Bool {
  catalog = distances.catalog
  identical(table.shapes, catalog.shapes)
    and table.clearance == catalog.clearance
    and (every left in 0..catalog.left_faces.size {
      face = catalog.left_faces.key_at(left)
      table.left_profiles.get(left) == face.profile() and table.left_margin(left) == face.margin
    })
    and every right in 0..catalog.right_faces.size {
      face = catalog.right_faces.key_at(right)
      table.right_profiles.get(right) == face.profile()
        and table.right_margin(right) == face.margin
        and every left in 0..catalog.left_faces.size {
          distances.keeps_cells(right, left, table.between(right, left))
        }
    }
}

proof fn is_in_its_group(job: Job, distances: Distances, group: Size?, at: Size) {
  require distances.catalog.has_measured(job.shapes, job.reference, job.options)
  require job.has_member(at, group)

  spec grouping = distances.catalog.grouping

  claim distances.catalog.has_sampled(job.shapes[at])
  claim grouping.members.get(job.shapes[at].name) == group
  claim if job.reference_of(group) is not none { grouping.width_of(group) is none }
}

// A pair has a distance that the caller chose, for it or for one with the same faces. Or else it
// has the one that its faces want, or as little more as the clearance needs.
proof fn is_fixed_or_wanted(job: Job, distances: Distances, a: Shape, b: Shape, distance: Int) {
  require distances.fixes_only(job.reference, job.options)
  require distances.catalog.shapes.has(a.name), distances.catalog.shapes.has(b.name)
  require distances.distance(a.name, b.name) == distance

  spec first = right_face(a.name, distances)
  spec second = left_face(b.name, distances)
  spec wanted = wanted_distance(first, second)

  claim job.fixes(a, b, distances)
    or distance == wanted
    or (distance > wanted
      and not keeps_clear(
        first.profile(),
        second.profile(),
        distance - 1,
        distances.catalog.clearance,
      ))
}

// The table holds each shape's own bounds and edges, so what it calls clear is.
proof fn holds_the_rows_edges(
  job: Job,
  distances: Distances,
  table: Table,
  row: [Str],
  shapes: [Size],
  rights: [Profile],
) {
  require job.is_measured_in(distances), is_condensed(table, distances)
  require shapes.size == row.size, rights.size == row.size
  require every i in 0..row.size {
    shapes[i] < job.shapes.size
      and job.shapes[shapes[i]].name == row[i]
      and right_face(row[i], distances).profile() == rights[i]
  }

  claim every i in 0..row.size {
    table.shapes.get(row[i]) is some(entry)
      and entry.bounds == job.shapes[shapes[i]].bounds
      and table.right_profiles.get(entry.right) == rights[i]
  }
}

// A group's standard is the white that its reference encloses.
proof fn is_the_standard(
  job: Job,
  distances: Distances,
  group: Size?,
  reference: Pair,
  example: (Size, Size),
) {
  require job.is_measured_in(distances), job.reference_of(group) == reference
  require example.0 < job.shapes.size, job.shapes[example.0].name == reference.first
  require example.1 < job.shapes.size, job.shapes[example.1].name == reference.second

  spec standard = distances.catalog.grouping.standard_of(group)

  claim standard.eye.step == distances.catalog.grouping.main.eye.step
  claim standard.is_met_by(job.shapes[example.0], job.shapes[example.1], reference.distance)
}

// Both faces have the group's standard, and the edges that it sees.
proof fn faces_in_one_group(job: Job, distances: Distances, group: Size?, pair: (Size, Size)) {
  require job.is_measured_in(distances), job.spaces_by_white(pair, (group, group))

  spec a = job.shapes[pair.0]
  spec b = job.shapes[pair.1]
  spec first = right_face(a.name, distances)
  spec second = left_face(b.name, distances)
  spec standard = distances.catalog.grouping.standard_of(group)

  claim distances.catalog.has_sampled(a) and distances.catalog.has_sampled(b)
  claim first.group() == second.group() and not first.has_set_width() and not second.has_set_width()
  claim first.view().is_of(first.profile(), a.heights(), standard)
  claim second.view().is_of(second.profile(), b.heights(), standard)
  claim if wanted_distance(first, second) returns wanted {
    enclosed = standard.eye.white_between(first.view().edge, second.view().edge)
    2 * (wanted * fine + enclosed - standard.white).abs() <= fine
  }

  is_in_its_group(job, distances, group, pair.0)
  is_in_its_group(job, distances, group, pair.1)
}

// The main views of the faces are those that they'd have with no groups.
proof fn faces_in_two_groups(
  job: Job,
  distances: Distances,
  ungrouped: Distances,
  options: Options,
  groups: (Size?, Size?),
  pair: (Size, Size),
) {
  require job.is_measured_in(distances), job.spaces_by_white(pair, groups), groups.0 != groups.1
  require options.groups.is_empty()
  require options.step == job.options.step, options.depth == job.options.depth
  require ungrouped.catalog.has_measured(job.shapes, job.reference, options)

  spec a = job.shapes[pair.0]
  spec b = job.shapes[pair.1]
  spec first = right_face(a.name, distances)
  spec second = left_face(b.name, distances)
  spec main = ungrouped.catalog.grouping.main

  claim distances.catalog.has_sampled(a) and distances.catalog.has_sampled(b)
  claim first.group() != second.group() and not first.has_set_width() and not second.has_set_width()
  claim first.main_view.is_of(first.profile(), a.heights(), main)
  claim second.main_view.is_of(second.profile(), b.heights(), main)
  claim first.shift() == first.view().margin - right_face(a.name, ungrouped).view().margin
  claim second.shift() == second.view().margin - left_face(b.name, ungrouped).view().margin

  has_one_standard(
    main, distances.catalog.grouping.main, job.reference, job.shapes, options.step, options.depth,
  )
  is_in_its_group(job, distances, groups.0, pair.0)
  is_in_its_group(job, distances, groups.1, pair.1)
  is_in_its_group(Job { ..job, options }, ungrouped, none, pair.0)
  is_in_its_group(Job { ..job, options }, ungrouped, none, pair.1)
}

// Faces that share no height want their margins, to within a unit.
proof fn faces_that_share_no_height(
  job: Job,
  distances: Distances,
  groups: (Size?, Size?),
  pair: (Size, Size),
) {
  require job.is_measured_in(distances), job.spaces_by_white(pair, groups)
  require job.shapes[pair.0].heights().are_apart(job.shapes[pair.1].heights())

  spec a = job.shapes[pair.0]
  spec b = job.shapes[pair.1]
  spec first = right_face(a.name, distances)
  spec second = left_face(b.name, distances)

  claim distances.catalog.has_sampled(a) and distances.catalog.has_sampled(b)
  claim if wanted_distance(first, second) returns wanted {
    (wanted - first.view().margin - second.view().margin).abs() <= 1
  }

  is_in_its_group(job, distances, groups.0, pair.0)
  is_in_its_group(job, distances, groups.1, pair.1)
  prove not first.has_set_width() and not second.has_set_width()
  prove first.view().edge.heights.are_apart(second.view().edge.heights)
  prove first.main_view.edge.heights.are_apart(second.main_view.edge.heights)
  prove if first.group() == second.group() { first.view().standard == second.view().standard }
}

// Identical edges of one group make identical faces, which are stored once.
proof fn share_their_faces(job: Job, distances: Distances, group: Size?, one: Size, other: Size) {
  require job.is_measured_in(distances), job.has_member(one, group), job.has_member(other, group)
  require job.shapes[one].heights() == job.shapes[other].heights()

  spec catalog = distances.catalog
  spec a = job.shapes[one]
  spec b = job.shapes[other]
  spec same_left = left_face(a.name, distances).profile() == left_face(b.name, distances).profile()
  spec same_right =
    right_face(a.name, distances).profile() == right_face(b.name, distances).profile()
  spec same_cell = if catalog.grouping.width_of(group) is not none {
    same_left and same_right and a.bounds.right - a.bounds.left == b.bounds.right - b.bounds.left
  }

  claim catalog.has_sampled(a) and catalog.has_sampled(b)
  claim catalog.grouping.members.get(a.name) == group
  claim if same_left and same_cell { catalog.shapes[a.name].left == catalog.shapes[b.name].left }
  claim if same_right and same_cell { catalog.shapes[a.name].right == catalog.shapes[b.name].right }

  is_in_its_group(job, distances, group, one)
  is_in_its_group(job, distances, group, other)
  prove if same_left and same_cell { left_face(a.name, distances) == left_face(b.name, distances) }
  prove if same_right and same_cell {
    right_face(a.name, distances) == right_face(b.name, distances)
  }

  is_stored_once(catalog.left_faces, catalog.shapes[a.name].left, catalog.shapes[b.name].left)
  is_stored_once(catalog.right_faces, catalog.shapes[a.name].right, catalog.shapes[b.name].right)
}

proof fn is_stored_once(faces: Set<Face>, one: Size, other: Size) {
  require one < faces.size, other < faces.size

  claim if faces.key_at(one) == faces.key_at(other) { one == other }
}

// A width is only accepted if its group's pairs are clear, so the clearance never widens those.
proof fn faces_with_a_set_width(
  job: Job,
  distances: Distances,
  group: Size,
  first: Str,
  second: Str,
) {
  require job.is_measured_in(distances), job.width_of(group) is not none
  require job.is_in(first, group) or job.is_in(second, group)
  require distances.catalog.shapes.has(first), distances.catalog.shapes.has(second)

  spec right = right_face(first, distances)
  spec left = left_face(second, distances)

  claim right.has_set_width() or left.has_set_width()
  claim not distances.is_fixed(first, second)
  claim if job.is_in(first, group) and job.is_in(second, group) {
    is_clear_at(right.margin + left.margin, first, second, distances)
  }

  is_in_a_cell(job, distances, group, first)
  is_in_a_cell(job, distances, group, second)
  cells_are_clear(job, distances, group, first, second)
}

proof fn fills_its_cells(
  job: Job,
  distances: Distances,
  table: Table,
  group: Size,
  width: Width,
  row: [Str],
) {
  require job.is_measured_in(distances), is_condensed(table, distances)
  require job.width_of(group) == width, every name in row { job.is_in(name, group) }

  claim every i in 0..row.size { table.fills_cell(row[i], width) } by {
    is_in_a_cell(job, distances, group, row[i])
  }

  claim every i in 0..row.size {
    every j in 0..row.size { table.keeps_margins(row[i], row[j]) }
  } by {
    is_in_a_cell(job, distances, group, row[i])
    cells_are_clear(job, distances, group, row[i], row[j])
  }
}

proof fn is_in_a_cell(job: Job, distances: Distances, group: Size, name: Str) {
  require job.is_measured_in(distances)

  claim if job.is_in(name, group) and job.width_of(group) is some(width) {
    distances.catalog.look_up(name) is some((bounds, (left, right)))
      and left.has_set_width()
      and right.has_set_width()
      and left.margin + (bounds.right - bounds.left) + right.margin == width
      and if job.options.groups[group].names.has(name) {
        fills(bounds, left, right, width, distances.catalog.least_margin)
      } else {
        left.profile().insets.is_empty() and right.profile().insets.is_empty()
      }
  }
}

proof fn cells_are_clear(job: Job, distances: Distances, group: Size, first: Str, second: Str) {
  require job.is_measured_in(distances)

  spec catalog = distances.catalog

  claim if job.is_in(first, group)
      and job.is_in(second, group)
      and job.width_of(group) is not none {
    catalog.look_up(first) is some((_, (_, right)))
      and catalog.look_up(second) is some((_, (left, _)))
      and keeps_clear(
        right.profile(),
        left.profile(),
        right.margin + left.margin,
        catalog.clearance,
      )
  }

  is_in_a_cell(job, distances, group, first)
  is_in_a_cell(job, distances, group, second)
}

proof fn fits_between_least_margins(job: Job, distances: Distances, at: Size) {
  require job.is_measured_in(distances), at < job.shapes.size

  spec catalog = distances.catalog
  spec shape = job.shapes[at]

  claim catalog.has_sampled(shape)
  claim if job.options.least_margin is some(least)
      and catalog.grouping.width_of(catalog.grouping.members.get(shape.name)) is some(width) {
    shape.bounds.right - shape.bounds.left + 2 * least <= width
  }

  group = catalog.grouping.members.get(shape.name) else return
  width = catalog.grouping.width_of(group) else return
  prove job.options.groups[group].names.has(shape.name)
    and fits_margins(catalog, job.options.groups[group].names, width)
}

// With another least margin, a shape of set width has the same cell and the same main standard.
proof fn keeps_its_cell(
  job: Job,
  options: Options,
  before: Distances,
  after: Distances,
  group: Size,
  at: Size,
) {
  require options == Options { ..job.options, least_margin: options.least_margin }
  require job.is_measured_in(before), Job { ..job, options }.is_measured_in(after)
  require job.width_of(group) is not none, job.has_member(at, group)

  spec shape = job.shapes[at]

  claim job.width_of(group) is some(width)
    and before.catalog.look_up(shape.name) is some((_, (left, right)))
    and after.catalog.look_up(shape.name) is some((_, (slid_left, slid_right)))
    and left.main_view.margin == slid_left.main_view.margin
    and right.main_view.margin == slid_right.main_view.margin
    and fills(shape.bounds, left, right, width, job.options.least_margin)
    and fills(shape.bounds, slid_left, slid_right, width, options.least_margin)
    and if options.least_margin is some(least) {
      shape.bounds.right - shape.bounds.left + 2 * least <= width
    }

  keeps_its_faces(job, options, none, before, after, at)
  fits_between_least_margins(Job { ..job, options }, after, at)
}

// With another least margin, a pair with no set width differs only in its margins.
proof fn keeps_its_faces_and_fixed_distance(
  job: Job,
  options: Options,
  before: Distances,
  after: Distances,
  groups: (Size?, Size?),
  pair: (Size, Size),
) {
  require options == Options { ..job.options, least_margin: options.least_margin }
  require job.is_measured_in(before), Job { ..job, options }.is_measured_in(after)
  require job.spaces_by_white(pair, groups)

  spec a = job.shapes[pair.0].name
  spec b = job.shapes[pair.1].name

  claim has_same_faces(before.catalog, after.catalog, a)
    and has_same_faces(before.catalog, after.catalog, b)
  claim not right_face(a, before).has_set_width() and not left_face(b, before).has_set_width()
  claim fixed_distance(a, b, before) == fixed_distance(a, b, after)

  prove every at in 0..job.shapes.size {
    has_same_faces(before.catalog, after.catalog, job.shapes[at].name)
  } by {
    keeps_its_faces(job, options, none, before, after, at)
  }

  is_in_its_group(job, before, groups.0, pair.0)
  is_in_its_group(job, before, groups.1, pair.1)
  is_fixed_in_both(job.shapes, before, after, a, b)
  is_fixed_in_both(job.shapes, after, before, a, b)
}

// The options may add a group to the job's, and may have another least margin.
proof fn keeps_its_faces(
  job: Job,
  options: Options,
  added: Group?,
  before: Distances,
  after: Distances,
  at: Size,
) {
  require has_unique_names(job.shapes), at < job.shapes.size
  require if added is some(group) {
    options.groups == job.options.groups + [group] and not group.lists(job.shapes[at].name)
  } else {
    options.groups == job.options.groups
  }

  require options.step == job.options.step, options.depth == job.options.depth
  require before.catalog.has_measured(job.shapes, job.reference, job.options)
  require after.catalog.has_measured(job.shapes, job.reference, options)

  spec one = before.catalog.grouping
  spec other = after.catalog.grouping
  spec name = job.shapes[at].name

  claim one.main == other.main
  claim has_same_faces(before.catalog, after.catalog, name)
  claim if options.least_margin == job.options.least_margin {
    before.catalog.look_up(name) == after.catalog.look_up(name)
  }

  has_one_standard(one.main, other.main, job.reference, job.shapes, options.step, options.depth)
  group = one.members.get(name)
  prove other.members.get(name) == group
  prove one.width_of(group) == other.width_of(group)
  if group is not none and job.reference_of(group) is some(own) {
    has_one_standard(
      one.standard_of(group),
      other.standard_of(group),
      own,
      job.shapes,
      one.main.eye.step,
      options.depth,
    )
  }

  prove one.standard_of(group) == other.standard_of(group)
  prove before.catalog.has_sampled(job.shapes[at]) and after.catalog.has_sampled(job.shapes[at])
}

proof fn has_one_standard(
  one: Standard,
  other: Standard,
  reference: Pair,
  shapes: [Shape],
  step: PositiveLength?,
  depth: Length?,
) {
  require has_unique_names(shapes)
  require is_standard(one, reference, shapes, step, depth),
    is_standard(other, reference, shapes, step, depth)

  claim one == other
}

// A fixed distance that reaches a pair in one measurement reaches it in the other.
proof fn is_fixed_in_both(
  shapes: [Shape],
  one: Distances,
  other: Distances,
  first: Str,
  second: Str,
) {
  require has_shape(shapes, first), has_shape(shapes, second)
  require every shape in shapes { has_same_faces(one.catalog, other.catalog, shape.name) }
  require one.catalog.has_set_widths_apart_from(shapes)
  require every positions, pair in one.fixed {
    one.catalog.facing_positions(pair) == positions and has_fixed(other.catalog, other.fixed, pair)
  }

  claim if fixed_distance(first, second, one) is some(distance) {
    fixed_distance(first, second, other) == distance
  }

  a = one.catalog.shapes.get(first) else return
  b = one.catalog.shapes.get(second) else return
  kept = one.fixed.get((a.right, b.left)) else return
  catalog = other.catalog
  is_stored_once(catalog.right_faces, catalog.shapes[first].right, catalog.shapes[kept.first].right)
  is_stored_once(catalog.left_faces, catalog.shapes[second].left, catalog.shapes[kept.second].left)
}

spec fn fixed_distance(first: Str, second: Str, distances: Distances) -> Int? {
  (a, b) = (try distances.catalog.shapes.get(first), try distances.catalog.shapes.get(second))
  (try distances.fixed.get((a.right, b.left))).distance
}

// Says that the name leads to the same bounds in both, and to faces that differ only in what each
// one's least margin makes of their margins.
spec fn has_same_faces(one: Catalog, other: Catalog, name: Str) -> Bool {
  (bounds, (left, right)) = one.look_up(name) else return false
  (other_bounds, (other_left, other_right)) = other.look_up(name) else return false
  bounds == other_bounds
    and left.role == other_left.role
    and right.role == other_right.role
    and left.main_view == other_left.main_view
    and right.main_view == other_right.main_view
    and left.has_set_width() == right.has_set_width()
    and if not left.has_set_width() {
      left.is_raised_to(one.least_margin)
        and right.is_raised_to(one.least_margin)
        and other_left.is_raised_to(other.least_margin)
        and other_right.is_raised_to(other.least_margin)
    }
}
