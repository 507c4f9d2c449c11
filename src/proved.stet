// The package's promises, from the caller's shapes to the table and its rows. Nothing imports this
// file. Each law makes the real calls, and claims that it returns true.

import ./catalogs { has_unique_names }
import ./distances { Distances }
import ./faces { Face, fills, wanted_distance }
import ./fixing { has_fixed }
import ./groups { has_shape, is_standard }
import ./options { Group, Options, Pair, is_chosen }
import ./profiles { Profile, keeps_clear }
import ./shapes { Shape }
import ./standards { Margins, Standard }
import ./tables { Table, falls_into_cells }
import ./units { Coordinate, Length, PositiveLength, Width }
import ./white { Eye, fine }
import ./widths { are_wide_enough, fits_margins }

// All that a caller chooses.
pub data Job { shapes: List<Shape>, reference: Pair, options: Options, tolerance: Length }

pub fn clearance_is_kept(job: Job, first: Size, second: Size) -> ProofOnly<Bool> {
  require first < job.shapes.size, second < job.shapes.size

  claim if succeeds { result }

  distances = Distances.measure(job.shapes, job.reference, job.options)
  table = Table.condense(distances, job.tolerance)
  (a, b) = (job.shapes[first], job.shapes[second])
  (computed, given) = (distances.distance(a.name, b.name), table.distance(a.name, b.name))
  prove distances.catalog.has_sampled(a) and distances.catalog.has_sampled(b)
  (right, left) = (right_of(a, distances), left_of(b, distances))
  proof_only(
    computed is some(one)
      and keeps_clear(right, left, one, job.options.clearance)
      and given is some(other)
      and keeps_clear(right, left, other, job.options.clearance)
  )
}

// `pair` is the positions in the job's shapes of the two that stand at `earlier` and `later`.
pub fn shapes_in_a_row_keep_clear(
  job: Job,
  row: [Str],
  earlier: Size,
  later: Size,
  pair: (Size, Size),
) -> ProofOnly<Bool> {
  require earlier < later < row.size
  require pair.0 < job.shapes.size, job.shapes[pair.0].name == row[earlier]
  require pair.1 < job.shapes.size, job.shapes[pair.1].name == row[later]

  claim if succeeds { result }

  distances = Distances.measure(job.shapes, job.reference, job.options)
  offsets = Table.condense(distances, job.tolerance).place(row)
  (a, b) = (job.shapes[pair.0], job.shapes[pair.1])
  apart = (offsets[later] + b.bounds.left) - (offsets[earlier] + a.bounds.right)
  (right, left) = (right_of(a, distances), left_of(b, distances))
  proof_only(keeps_clear(right, left, apart, job.options.clearance))
}

// The shape at `at` has the table's distance from the one before it. Or else it has more, and one
// unit less would bring it too close to some earlier shape. `shapes` are those that `row` names.
pub fn a_row_widens_only_for_the_clearance(
  job: Job,
  row: [Str],
  shapes: [Size],
  at: Size,
) -> ProofOnly<Bool> {
  require 0 < at < row.size, shapes.size == row.size
  require every i in 0..row.size {
    shapes[i] < job.shapes.size and job.shapes[shapes[i]].name == row[i]
  }

  claim if succeeds { result }

  distances = Distances.measure(job.shapes, job.reference, job.options)
  table = Table.condense(distances, job.tolerance)
  offsets = table.place(row)
  (a, b) = (job.shapes[shapes[at - 1]], job.shapes[shapes[at]])
  start = offsets[at] + b.bounds.left
  apart = start - (offsets[at - 1] + a.bounds.right)
  given = table.distance(a.name, b.name) else return proof_only(false)
  left = left_of(b, distances)
  rights = shapes.map(index => right_of(job.shapes[index], distances))

  // The table holds each shape's own bounds and edges, so what it calls clear is.
  prove every i in 0..row.size {
    shape = job.shapes[shapes[i]]
    table.shapes.get(row[i]) is some(entry)
      and entry.bounds == shape.bounds
      and table.right_profiles.get(entry.right) == rights[i]
  }

  proof_only(
    apart == given
      or (apart > given and any earlier in 0..at {
        other = job.shapes[shapes[earlier]]
        nearer = start - 1 - (offsets[earlier] + other.bounds.right)
        not keeps_clear(rights[earlier], left, nearer, job.options.clearance)
      })
  )
}

pub fn tolerance_is_kept(distances: Distances, tolerance: Length, first: Str, second: Str) -> Bool {
  claim result

  computed = distances.distance(first, second) else return true
  given = Table.condense(distances, tolerance).distance(first, second) else return false
  (given - computed).abs() <= tolerance
}

pub fn fixed_distances_are_exact(job: Job, pair: Pair) -> Bool {
  proved require is_chosen(pair, job.reference, job.options)

  claim if succeeds { result }

  distances = Distances.measure(job.shapes, job.reference, job.options)
  table = Table.condense(distances, job.tolerance)
  distances.distance(pair.first, pair.second) == pair.distance
    and table.distance(pair.first, pair.second) == pair.distance
}

// `pair` and `example` are positions in the job's shapes, and `example` is the reference pair of
// the group that `pair` is from.
pub fn white_matches_the_reference(
  job: Job,
  group: Size?,
  reference: Pair,
  pair: (Size, Size),
  example: (Size, Size),
) -> ProofOnly<Bool> {
  proved require job.reference_of(group) == reference
  proved require pair.0 < job.shapes.size, job.is_in(job.shapes[pair.0].name, group)
  proved require pair.1 < job.shapes.size, job.is_in(job.shapes[pair.1].name, group)
  require example.0 < job.shapes.size, job.shapes[example.0].name == reference.first
  require example.1 < job.shapes.size, job.shapes[example.1].name == reference.second

  claim if succeeds { result }

  distances = Distances.measure(job.shapes, job.reference, job.options)
  (a, b) = (job.shapes[pair.0], job.shapes[pair.1])
  (c, d) = (job.shapes[example.0], job.shapes[example.1])
  prove distances.catalog.has_sampled(a) and distances.catalog.has_sampled(b)
  distance = distances.distance(a.name, b.name) else return proof_only(false)
  (right, left) = (right_of(a, distances), left_of(b, distances))
  eye = eye_of(group, distances)
  white = white_at(distance, a, b, eye, distances)
  standard = white_at(reference.distance, c, d, eye, distances)
  prove distances.catalog.grouping.members.get(a.name) == group
  prove distances.catalog.grouping.members.get(b.name) == group
  prove standard == distances.catalog.grouping.standard_of(group).white
  spec first = distances.catalog.right_faces.key_at(distances.catalog.shapes[a.name].right)
  spec second = distances.catalog.left_faces.key_at(distances.catalog.shapes[b.name].left)
  prove first.group() == second.group() and not first.has_set_width() and not second.has_set_width()
  prove first.view().standard == distances.catalog.grouping.standard_of(group)
  prove first.view().edge == eye.look_at(right, a.heights())
    and second.view().edge == eye.look_at(left, b.heights())
  prove if distances.fixed.get(
    (distances.catalog.shapes[a.name].right, distances.catalog.shapes[b.name].left)
  ) is some(kept) {
    is_chosen(kept, job.reference, job.options) and job.fixes(a, b, distances)
  }

  proof_only(
    job.fixes(a, b, distances)
      or 2 * (white - standard).abs() <= fine
      or (white > standard and not keeps_clear(right, left, distance - 1, job.options.clearance))
  )
}

// Once the changes to its facing margins are taken off, a pair from two groups with references has
// the white that it would be given with no groups. Those changes are before any margin is raised.
pub fn a_pair_from_two_groups_follows_its_margins(
  job: Job,
  groups: (Size?, Size?),
  pair: (Size, Size),
) -> ProofOnly<Bool> {
  proved require groups.0 != groups.1
  proved require job.reference_of(groups.0) is not none, job.reference_of(groups.1) is not none
  proved require pair.0 < job.shapes.size, job.is_in(job.shapes[pair.0].name, groups.0)
  proved require pair.1 < job.shapes.size, job.is_in(job.shapes[pair.1].name, groups.1)

  claim if succeeds { result }

  distances = Distances.measure(job.shapes, job.reference, job.options)
  ungrouped =
    Distances.measure(job.shapes, job.reference, Options { ..job.options, groups: [], fixed: [] })
  main = ungrouped.catalog.grouping.main
  proof has_one_standard(
    main, distances.catalog.grouping.main, job.reference, job.shapes, job.options.step,
    job.options.depth,
  )
  (a, b) = (job.shapes[pair.0], job.shapes[pair.1])
  prove distances.catalog.has_sampled(a) and distances.catalog.has_sampled(b)
  prove ungrouped.catalog.has_sampled(a) and ungrouped.catalog.has_sampled(b)
  prove distances.catalog.grouping.members.get(a.name) == groups.0
    and ungrouped.catalog.grouping.members.get(a.name) is none
  prove distances.catalog.grouping.members.get(b.name) == groups.1
    and ungrouped.catalog.grouping.members.get(b.name) is none
  distance = distances.distance(a.name, b.name) else return proof_only(false)
  shift = unraised_margins_of(a, distances).right
    - unraised_margins_of(a, ungrouped).right
    + unraised_margins_of(b, distances).left
    - unraised_margins_of(b, ungrouped).left
  (right, left) = (right_of(a, distances), left_of(b, distances))
  white = white_at(distance - shift, a, b, main.eye, distances)
  spec first = distances.catalog.right_faces.key_at(distances.catalog.shapes[a.name].right)
  spec second = distances.catalog.left_faces.key_at(distances.catalog.shapes[b.name].left)
  prove first.group() != second.group() and not first.has_set_width() and not second.has_set_width()

  // The faces hold the same changes and the same edges that the law is worded with.
  prove shift == first.shift() + second.shift()
    and first.main_view.edge == main.eye.look_at(right, a.heights())
    and second.main_view.edge == main.eye.look_at(left, b.heights())
  wanted = wanted_distance(
    distances.catalog.right_faces.key_at(distances.catalog.shapes[a.name].right),
    distances.catalog.left_faces.key_at(distances.catalog.shapes[b.name].left),
  )
  prove 2 * (white + (wanted - distance) * fine - main.white).abs() <= fine
  prove if distances.fixed.get(
    (distances.catalog.shapes[a.name].right, distances.catalog.shapes[b.name].left)
  ) is some(kept) {
    is_chosen(kept, job.reference, job.options) and job.fixes(a, b, distances)
  }

  proof_only(
    job.fixes(a, b, distances)
      or 2 * (white - main.white).abs() <= fine
      or (white > main.white and not keeps_clear(right, left, distance - 1, job.options.clearance))
  )
}

// Neither shape has a set width, and one ends at or below where the other begins.
pub fn shapes_that_share_no_height_follow_their_margins(
  job: Job,
  groups: (Size?, Size?),
  pair: (Size, Size),
) -> ProofOnly<Bool> {
  proved require job.reference_of(groups.0) is not none, job.reference_of(groups.1) is not none
  proved require pair.0 < job.shapes.size, job.is_in(job.shapes[pair.0].name, groups.0)
  proved require pair.1 < job.shapes.size, job.is_in(job.shapes[pair.1].name, groups.1)
  proved require job.shapes[pair.0].bounds.top <= job.shapes[pair.1].bounds.bottom
    or job.shapes[pair.1].bounds.top <= job.shapes[pair.0].bounds.bottom

  claim if succeeds { result }

  distances = Distances.measure(job.shapes, job.reference, job.options)
  (a, b) = (job.shapes[pair.0], job.shapes[pair.1])
  prove distances.catalog.has_sampled(a) and distances.catalog.has_sampled(b)
  prove distances.catalog.grouping.members.get(a.name) == groups.0
  prove distances.catalog.grouping.members.get(b.name) == groups.1
  distance = distances.distance(a.name, b.name) else return proof_only(false)
  margins = unraised_margins_of(a, distances).right + unraised_margins_of(b, distances).left
  (right, left) = (right_of(a, distances), left_of(b, distances))
  first = distances.catalog.right_faces.key_at(distances.catalog.shapes[a.name].right)
  second = distances.catalog.left_faces.key_at(distances.catalog.shapes[b.name].left)
  prove not first.has_set_width() and not second.has_set_width()
  prove first.view().edge.heights.are_apart(second.view().edge.heights)
  prove first.main_view.edge.heights.are_apart(second.main_view.edge.heights)

  // `measure` made these calls too. Making them again shows that they return.
  main = distances.catalog.grouping.main
  own = first.view().standard.right_margin(first.view().edge)
    + second.view().standard.left_margin(second.view().edge)
  ungrouped = main.right_margin(first.main_view.edge) + main.left_margin(second.main_view.edge)
  prove margins == own and margins == ungrouped + first.shift() + second.shift()
  prove if first.group() == second.group() { first.view().standard == second.view().standard }
  wanted = wanted_distance(first, second)
  prove (wanted - margins).abs() <= 1
  prove if distances.fixed.get(
    (distances.catalog.shapes[a.name].right, distances.catalog.shapes[b.name].left)
  ) is some(kept) {
    is_chosen(kept, job.reference, job.options) and job.fixes(a, b, distances)
  }

  proof_only(
    job.fixes(a, b, distances)
      or (distance - margins).abs() <= 1
      or (distance > margins and not keeps_clear(right, left, distance - 1, job.options.clearance))
  )
}

// The added group doesn't list either shape of the pair.
pub fn a_group_changes_nothing_outside_it(
  job: Job,
  added: Group,
  pair: (Size, Size),
) -> ProofOnly<Bool> {
  proved require pair.0 < job.shapes.size, not added.lists(job.shapes[pair.0].name)
  proved require pair.1 < job.shapes.size, not added.lists(job.shapes[pair.1].name)

  claim if succeeds { result }

  options = Options { ..job.options, groups: job.options.groups + [added] }
  before = Distances.measure(job.shapes, job.reference, job.options)
  after = Distances.measure(job.shapes, job.reference, options)
  (a, b) = (job.shapes[pair.0], job.shapes[pair.1])
  proof keeps_its_faces(job, options, added, before, after, pair.0)
  proof keeps_its_faces(job, options, added, before, after, pair.1)
  is_same = before.distance(a.name, b.name) == after.distance(a.name, b.name)
  has_same_margins = margins_of(a, before) == margins_of(a, after)
  proof_only(
    has_same_margins
      and (is_same or before.is_fixed(a.name, b.name) or after.is_fixed(a.name, b.name))
  )
}

// Two shapes of one group with identical right edges are each followed by `next`.
pub fn identical_right_edges_are_spaced_alike(
  job: Job,
  group: Size?,
  one: Size,
  other: Size,
  next: Str,
) -> Bool {
  proved require one < job.shapes.size, job.is_in(job.shapes[one].name, group)
  proved require other < job.shapes.size, job.is_in(job.shapes[other].name, group)

  claim if succeeds { result }

  distances = Distances.measure(job.shapes, job.reference, job.options)
  table = Table.condense(distances, job.tolerance)
  (a, b) = (job.shapes[one], job.shapes[other])
  if right_of(a, distances) != right_of(b, distances) or a.heights() != b.heights() { return true }
  if has_other_cell(a, b, distances) { return true }

  prove distances.catalog.grouping.members.get(a.name)
    == distances.catalog.grouping.members.get(b.name)
  prove distances.catalog.right_faces.key_at(distances.catalog.shapes[a.name].right)
    == distances.catalog.right_faces.key_at(distances.catalog.shapes[b.name].right)
  proof is_stored_once(
    distances.catalog.right_faces,
    distances.catalog.shapes[a.name].right,
    distances.catalog.shapes[b.name].right,
  )
  distances.distance(a.name, next) == distances.distance(b.name, next)
    and table.distance(a.name, next) == table.distance(b.name, next)
}

// Two shapes of one group with identical left edges each follow `previous`.
pub fn identical_left_edges_are_spaced_alike(
  job: Job,
  group: Size?,
  one: Size,
  other: Size,
  previous: Str,
) -> Bool {
  proved require one < job.shapes.size, job.is_in(job.shapes[one].name, group)
  proved require other < job.shapes.size, job.is_in(job.shapes[other].name, group)

  claim if succeeds { result }

  distances = Distances.measure(job.shapes, job.reference, job.options)
  table = Table.condense(distances, job.tolerance)
  (a, b) = (job.shapes[one], job.shapes[other])
  if left_of(a, distances) != left_of(b, distances) or a.heights() != b.heights() { return true }
  if has_other_cell(a, b, distances) { return true }

  prove distances.catalog.grouping.members.get(a.name)
    == distances.catalog.grouping.members.get(b.name)
  prove distances.catalog.left_faces.key_at(distances.catalog.shapes[a.name].left)
    == distances.catalog.left_faces.key_at(distances.catalog.shapes[b.name].left)
  proof is_stored_once(
    distances.catalog.left_faces,
    distances.catalog.shapes[a.name].left,
    distances.catalog.shapes[b.name].left,
  )
  distances.distance(previous, a.name) == distances.distance(previous, b.name)
    and table.distance(previous, a.name) == table.distance(previous, b.name)
}

// Each name is that of a shape or a blank, and the group of set width has at least one of them.
pub fn a_set_width_keeps_the_margins(
  job: Job,
  group: Size,
  first: Str,
  second: Str,
) -> ProofOnly<Bool> {
  proved require job.width_of(group) is not none,
    job.is_in(first, group) or job.is_in(second, group)

  claim if succeeds { result }

  distances = Distances.measure(job.shapes, job.reference, job.options)
  table = Table.condense(distances, job.tolerance)
  computed = distances.distance(first, second) else return proof_only(true)
  before = table.margins(first) else return proof_only(false)
  after = table.margins(second) else return proof_only(false)
  given = table.distance(first, second)
  (right, left) = (distances.catalog.shapes[first].right, distances.catalog.shapes[second].left)
  proof is_in_a_cell(job, distances, group, first)
  proof is_in_a_cell(job, distances, group, second)

  // A width is only accepted if its group's pairs are clear, so the clearance never widens those.
  proof cells_are_clear(job, distances, group, first, second)
  prove distances.catalog.right_faces.key_at(right).margin == before.right
  prove distances.catalog.left_faces.key_at(left).margin == after.left
  prove distances.catalog.right_faces.key_at(right).has_set_width()
    or distances.catalog.left_faces.key_at(left).has_set_width()
  prove given == computed
  prove computed == before.right + after.left
    or (computed > before.right + after.left
      and not distances.catalog.is_clear(right, left, computed - 1))
  proof_only(
    given == computed
      and (computed == before.right + after.left
        or (computed > before.right + after.left
          and not distances.catalog.is_clear(right, left, computed - 1)
          and not (job.is_in(first, group) and job.is_in(second, group))))
  )
}

// The shape or blank at `at` has its left margin from the start of its cell.
pub fn a_row_of_set_width_falls_into_cells(
  job: Job,
  group: Size,
  width: Width,
  row: [Str],
  at: Size,
) -> ProofOnly<Bool> {
  proved require job.width_of(group) == width, every name in row { job.is_in(name, group) }
  require at < row.size

  claim if succeeds { result }

  distances = Distances.measure(job.shapes, job.reference, job.options)
  table = Table.condense(distances, job.tolerance)
  offsets = table.place(row)
  margins = table.margins(row[at]) else return proof_only(false)
  bounds = table.shapes[row[at]].bounds
  prove every i in 0..row.size { table.fills_cell(row[i], width) } by {
    is_in_a_cell(job, distances, group, row[i])
  }

  prove every i in 0..row.size {
    every j in 0..row.size { table.keeps_margins(row[i], row[j]) }
  } by {
    is_in_a_cell(job, distances, group, row[i])
    is_in_a_cell(job, distances, group, row[j])
    cells_are_clear(job, distances, group, row[i], row[j])
  }

  proof falls_into_cells(table, row, offsets, width, row.size)
  proof_only(
    offsets[at] + bounds.left == at * width + margins.left
      and offsets[at] + bounds.right + margins.right == (at + 1) * width
  )
}

pub fn a_blank_has_its_width_on_its_right(job: Job, group: Size, width: Width, name: Str) -> Bool {
  proved require job.width_of(group) == width, job.options.groups[group].blanks().has(name)

  claim if succeeds { result }

  distances = Distances.measure(job.shapes, job.reference, job.options)
  Table.condense(distances, job.tolerance).margins(name) == Margins { left: 0, right: width }
}

pub fn no_margin_is_less_than_the_least(job: Job, at: Size) -> Bool {
  proved require at < job.shapes.size

  claim if succeeds { result }

  distances = Distances.measure(job.shapes, job.reference, job.options)
  margins = Table.condense(distances, job.tolerance).margins(job.shapes[at].name) else return false
  least = job.options.least_margin else return true
  prove distances.catalog.has_sampled(job.shapes[at])
  spec name = job.shapes[at].name
  prove if distances.catalog.grouping.members.get(name) is some(group)
      and distances.catalog.grouping.width_of(group) is some(width) {
    job.options.groups[group].names.has(name)
      and fits_margins(distances.catalog, job.options.groups[group].names, width)
      and job.shapes[at].bounds.right - job.shapes[at].bounds.left + 2 * least <= width
  }

  margins.left >= least and margins.right >= least
}

// The shape has no set width.
pub fn only_smaller_margins_are_raised(
  job: Job,
  least: Coordinate,
  group: Size?,
  at: Size,
) -> Bool {
  proved require job.options.least_margin is none, job.reference_of(group) is not none
  proved require at < job.shapes.size, job.is_in(job.shapes[at].name, group)

  claim if succeeds { result }

  options = Options { ..job.options, least_margin: least }
  before = Distances.measure(job.shapes, job.reference, job.options)
  after = Distances.measure(job.shapes, job.reference, options)
  proof keeps_its_faces(job, options, none, before, after, at)
  (one, other) = (margins_of(job.shapes[at], before), margins_of(job.shapes[at], after))
  other == Margins { left: max(one.left, least), right: max(one.right, least) }
}

// A margin that's too small becomes the least margin, and the other gives up as much.
pub fn a_shape_of_set_width_slides(job: Job, least: Coordinate, group: Size, at: Size) -> Bool {
  proved require job.options.least_margin is none, job.width_of(group) is not none
  proved require at < job.shapes.size, job.is_in(job.shapes[at].name, group)

  claim if succeeds { result }

  options = Options { ..job.options, least_margin: least }
  before = Distances.measure(job.shapes, job.reference, job.options)
  after = Distances.measure(job.shapes, job.reference, options)
  proof has_one_standard(
    before.catalog.grouping.main, after.catalog.grouping.main, job.reference, job.shapes,
    options.step, options.depth,
  )
  shape = job.shapes[at]
  prove before.catalog.has_sampled(shape) and after.catalog.has_sampled(shape)
  prove before.catalog.grouping.members.get(shape.name) == group
  prove after.catalog.grouping.members.get(shape.name) == group
  prove before.catalog.grouping.width_of(group) == job.width_of(group)
  prove options.groups[group].names.has(shape.name)
  (one, other) = (margins_of(shape, before), margins_of(shape, after))
  slide = max(least - one.left, 0) - max(least - one.right, 0)
  other == Margins { left: one.left + slide, right: one.right - slide }
}

// Neither shape has a set width, so the pair is fixed or spaced by white.
pub fn a_least_margin_keeps_the_distances(
  job: Job,
  least: Coordinate,
  groups: (Size?, Size?),
  pair: (Size, Size),
) -> Bool {
  proved require job.options.least_margin is none
  proved require job.reference_of(groups.0) is not none, job.reference_of(groups.1) is not none
  proved require pair.0 < job.shapes.size, job.is_in(job.shapes[pair.0].name, groups.0)
  proved require pair.1 < job.shapes.size, job.is_in(job.shapes[pair.1].name, groups.1)

  claim if succeeds { result }

  options = Options { ..job.options, least_margin: least }
  before = Distances.measure(job.shapes, job.reference, job.options)
  after = Distances.measure(job.shapes, job.reference, options)
  (a, b) = (job.shapes[pair.0], job.shapes[pair.1])
  prove every at in 0..job.shapes.size { has_same_faces(before, after, job.shapes[at].name) } by {
    keeps_its_faces(job, options, none, before, after, at)
  }

  prove before.catalog.has_sampled(a) and before.catalog.has_sampled(b)
  prove before.catalog.grouping.members.get(a.name) == groups.0
  prove before.catalog.grouping.members.get(b.name) == groups.1
  prove not before.catalog.has_set_width(
    before.catalog.shapes[a.name].right,
    before.catalog.shapes[b.name].left,
  )
  proof keeps_its_faces(job, options, none, before, after, pair.0)
  proof keeps_its_faces(job, options, none, before, after, pair.1)
  proof is_fixed_in_both(job.shapes, before, after, a.name, b.name)
  proof is_fixed_in_both(job.shapes, after, before, a.name, b.name)
  before.distance(a.name, b.name) == after.distance(a.name, b.name)
}

fn margins_of(shape: Shape, distances: Distances) -> Margins {
  claim if distances.catalog.look_up(shape.name) is some((_, (left, right))) {
    result == Margins { left: left.margin, right: right.margin }
  }

  Table.condense(distances, 0).margins(shape.name) else panic("it was measured")
}

fn unraised_margins_of(shape: Shape, distances: Distances) -> Margins {
  entry = distances.catalog.shapes[shape.name]
  Margins {
    left: distances.catalog.left_faces.key_at(entry.left).view().margin,
    right: distances.catalog.right_faces.key_at(entry.right).view().margin,
  }
}

fn eye_of(group: Size?, distances: Distances) -> Eye {
  claim result == distances.catalog.grouping.standard_of(group).eye

  if group is some(at) and distances.catalog.grouping.spacings[at] is :standard(own) {
    return own.eye
  }

  distances.catalog.grouping.main.eye
}

fn white_at(distance: Int, a: Shape, b: Shape, eye: Eye, distances: Distances) -> Int {
  right = eye.look_at(right_of(a, distances), a.heights())
  left = eye.look_at(left_of(b, distances), b.heights())
  distance * fine + eye.white_between(right, left)
}

// A group is a position in the job's groups, or none for the shapes that they don't list.
spec fn Job.is_in(self, name: Str, group: Size?) -> Bool {
  at = group else return every each in @options.groups { not each.lists(name) }
  at < @options.groups.size and @options.groups[at].lists(name)
}

spec fn Job.reference_of(self, group: Size?) -> Pair? {
  at = group else return @reference
  if @options.groups.get(at)?.rule is some(:reference(own)) { own } else { none }
}

spec fn Job.width_of(self, group: Size) -> Width? {
  if @options.groups.get(group)?.rule is some(:width(width, _)) { width } else { none }
}

spec fn Job.is_measured_in(self, distances: Distances) -> Bool {
  distances.catalog.has_measured(@shapes, @reference, @options)
    and distances.catalog.has_blanks(@options.groups)
    and are_wide_enough(distances.catalog, @options.groups)
}

// Says that two shapes have the same facing faces as a reference or a fixed pair.
spec fn Job.fixes(self, a: Shape, b: Shape, distances: Distances) -> Bool {
  any pair: Pair {
    is_chosen(pair, @reference, @options)
      and distances.catalog.shapes.get(pair.first)?.right
        == distances.catalog.shapes.get(a.name)?.right
      and distances.catalog.shapes.get(pair.second)?.left
        == distances.catalog.shapes.get(b.name)?.left
  }
}

// Says that the name leads to the same bounds and faces in both, unless it has a set width and the
// least margins differ.
spec fn has_same_faces(one: Distances, other: Distances, name: Str) -> Bool {
  one.catalog.look_up(name) == other.catalog.look_up(name)
    or (one.catalog.least_margin != other.catalog.least_margin and every distances in [one, other] {
      distances.catalog.look_up(name) is some((_, (left, right)))
        and left.has_set_width()
        and right.has_set_width()
    })
}

// Says that the first shape has a set width, and that the second's bounds are wider or narrower, or
// one of its edges differs.
fn has_other_cell(a: Shape, b: Shape, distances: Distances) -> Bool {
  grouping = distances.catalog.grouping
  grouping.members.get(a.name) is some(group)
    and grouping.spacings[group] is :width(_)
    and (a.bounds.right - a.bounds.left != b.bounds.right - b.bounds.left
      or a.sample(grouping.main.eye.step) != b.sample(grouping.main.eye.step))
}

fn left_of(shape: Shape, distances: Distances) -> Profile {
  claim if distances.catalog.has_sampled(shape) {
    distances.catalog.left_faces.key_at(distances.catalog.shapes[shape.name].left).profile()
      == result
  }

  shape.sample(distances.catalog.grouping.main.eye.step).0
}

fn right_of(shape: Shape, distances: Distances) -> Profile {
  claim if distances.catalog.has_sampled(shape) {
    distances.catalog.right_faces.key_at(distances.catalog.shapes[shape.name].right).profile()
      == result
  }

  shape.sample(distances.catalog.grouping.main.eye.step).1
}

proof fn is_stored_once(faces: Set<Face>, one: Size, other: Size) {
  require one < faces.size, other < faces.size

  claim if faces.key_at(one) == faces.key_at(other) { one == other }
}

proof fn is_in_a_cell(job: Job, distances: Distances, group: Size, name: Str) {
  require job.is_measured_in(distances)

  claim if job.is_in(name, group) and job.width_of(group) is some(width) {
    distances.catalog.look_up(name) is some((bounds, (left, right)))
      and left.has_set_width()
      and right.has_set_width()
      and left.margin + (bounds.right - bounds.left) + right.margin == width
      and if job.options.groups[group].names.has(name) {
        fills(bounds, left, right, width, distances.catalog.least_margin)
      } else {
        left.profile().insets.is_empty() and right.profile().insets.is_empty()
      }
  }
}

proof fn cells_are_clear(job: Job, distances: Distances, group: Size, first: Str, second: Str) {
  require job.is_measured_in(distances)

  claim if job.is_in(first, group)
      and job.is_in(second, group)
      and job.width_of(group) is not none {
    distances.catalog.look_up(first) is some((_, (_, right)))
      and distances.catalog.look_up(second) is some((_, (left, _)))
      and keeps_clear(
        right.profile(),
        left.profile(),
        right.margin + left.margin,
        distances.catalog.clearance,
      )
  }

  is_in_a_cell(job, distances, group, first)
  is_in_a_cell(job, distances, group, second)
}

proof fn has_one_standard(
  one: Standard,
  other: Standard,
  reference: Pair,
  shapes: [Shape],
  step: PositiveLength?,
  depth: Length?,
) {
  require has_unique_names(shapes)
  require is_standard(one, reference, shapes, step, depth),
    is_standard(other, reference, shapes, step, depth)

  claim one == other
}

// The options may add a group to the job's, and may have another least margin.
proof fn keeps_its_faces(
  job: Job,
  options: Options,
  added: Group?,
  before: Distances,
  after: Distances,
  at: Size,
) {
  require has_unique_names(job.shapes), at < job.shapes.size
  require if added is some(group) {
    options.groups == job.options.groups + [group] and not group.lists(job.shapes[at].name)
  } else {
    options.groups == job.options.groups
  }

  require options.step == job.options.step, options.depth == job.options.depth
  require before.catalog.has_measured(job.shapes, job.reference, job.options)
  require after.catalog.has_measured(job.shapes, job.reference, options)

  claim before.catalog.grouping.main == after.catalog.grouping.main
  claim has_same_faces(before, after, job.shapes[at].name)

  has_one_standard(
    before.catalog.grouping.main, after.catalog.grouping.main, job.reference, job.shapes,
    options.step, options.depth,
  )
  group = before.catalog.grouping.members.get(job.shapes[at].name)
  prove after.catalog.grouping.members.get(job.shapes[at].name) == group
  prove before.catalog.grouping.width_of(group) == after.catalog.grouping.width_of(group)
  if group is not none and job.reference_of(group) is some(own) {
    has_one_standard(
      before.catalog.grouping.standard_of(group),
      after.catalog.grouping.standard_of(group),
      own,
      job.shapes,
      before.catalog.grouping.main.eye.step,
      options.depth,
    )
  }

  prove before.catalog.grouping.standard_of(group) == after.catalog.grouping.standard_of(group)
  prove before.catalog.has_sampled(job.shapes[at]) and after.catalog.has_sampled(job.shapes[at])
}

// A fixed distance that reaches a pair in one measurement reaches it in the other.
proof fn is_fixed_in_both(
  shapes: [Shape],
  one: Distances,
  other: Distances,
  first: Str,
  second: Str,
) {
  require has_shape(shapes, first), has_shape(shapes, second)
  require every shape in shapes { has_same_faces(one, other, shape.name) }
  require one.catalog.has_set_widths_apart_from(shapes)
  require every positions, pair in one.fixed {
    one.catalog.facing_positions(pair) == positions and has_fixed(other.catalog, other.fixed, pair)
  }

  claim if one.catalog.shapes.get(first) is some(a)
      and one.catalog.shapes.get(second) is some(b)
      and one.fixed.get((a.right, b.left)) is some(kept) {
    has_fixed(other.catalog, other.fixed, Pair { first, second, distance: kept.distance })
  }

  a = one.catalog.shapes.get(first) else return
  b = one.catalog.shapes.get(second) else return
  kept = one.fixed.get((a.right, b.left)) else return
  is_stored_once(
    other.catalog.right_faces,
    other.catalog.shapes[first].right,
    other.catalog.shapes[kept.first].right,
  )
  is_stored_once(
    other.catalog.left_faces,
    other.catalog.shapes[second].left,
    other.catalog.shapes[kept.second].left,
  )
}
