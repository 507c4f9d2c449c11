// The package's promises, from the caller's shapes to the table and its rows. Nothing imports this
// file.
//
// Each law makes the real calls and claims that it returns true, so its last expression is the
// promise. A `proof` line promises nothing, and only cites a step from lemmas.stet. The terms that
// the laws are worded in are at the end. A shape is given by its position in the job's shapes, and
// a group by its position in the job's groups, or as none for the shapes that no group lists.

part lemmas

import ./catalogs { Catalog, has_unique_names }
import ./distances { Distances }
import ./faces { Face, fills, wanted_distance }
import ./fixing { has_fixed }
import ./groups { has_shape, is_standard }
import ./options { Group, Options, Pair, is_chosen }
import ./profiles { Profile, keeps_clear }
import ./shapes { Shape }
import ./standards { Margins, Standard }
import ./tables { Table, falls_into_cells }
import ./units { Coordinate, Length, PositiveLength, Width }
import ./white { Eye, fine }
import ./widths { are_wide_enough, fits_margins }

// All that a caller chooses.
pub data Job { shapes: List<Shape>, reference: Pair, options: Options, tolerance: Length }

// No pair comes closer than the clearance, as computed or in the table.
pub fn clearance_is_kept(job: Job, first: Size, second: Size) -> ProofOnly<Bool> {
  require first < job.shapes.size, second < job.shapes.size

  claim if succeeds { result }

  distances = Distances.measure(job.shapes, job.reference, job.options)
  table = Table.condense(distances, job.tolerance)
  (a, b) = (job.shapes[first], job.shapes[second])
  (right, left) = (right_of(a, distances), left_of(b, distances))
  (computed, given) = (distances.distance(a.name, b.name), table.distance(a.name, b.name))
  prove distances.catalog.has_sampled(a) and distances.catalog.has_sampled(b)
  proof_only(
    computed is some(one)
      and keeps_clear(right, left, one, job.options.clearance)
      and given is some(other)
      and keeps_clear(right, left, other, job.options.clearance)
  )
}

// No two shapes in a row come closer than the clearance, however many stand between them. `pair` is
// the two that stand at `earlier` and `later`.
pub fn shapes_in_a_row_keep_clear(
  job: Job,
  row: [Str],
  earlier: Size,
  later: Size,
  pair: (Size, Size),
) -> ProofOnly<Bool> {
  require earlier < later < row.size
  require pair.0 < job.shapes.size, job.shapes[pair.0].name == row[earlier]
  require pair.1 < job.shapes.size, job.shapes[pair.1].name == row[later]

  claim if succeeds { result }

  distances = Distances.measure(job.shapes, job.reference, job.options)
  offsets = Table.condense(distances, job.tolerance).place(row)
  (a, b) = (job.shapes[pair.0], job.shapes[pair.1])
  apart = (offsets[later] + b.bounds.left) - (offsets[earlier] + a.bounds.right)
  (right, left) = (right_of(a, distances), left_of(b, distances))
  proof_only(keeps_clear(right, left, apart, job.options.clearance))
}

// A shape in a row has the table's distance from the one before it. Or else it has more, and one
// unit less would bring it too close to some earlier shape. `shapes` are those that `row` names.
pub fn a_row_widens_only_for_the_clearance(
  job: Job,
  row: [Str],
  shapes: [Size],
  at: Size,
) -> ProofOnly<Bool> {
  require 0 < at < row.size, shapes.size == row.size
  require every i in 0..row.size {
    shapes[i] < job.shapes.size and job.shapes[shapes[i]].name == row[i]
  }

  claim if succeeds { result }

  distances = Distances.measure(job.shapes, job.reference, job.options)
  table = Table.condense(distances, job.tolerance)
  offsets = table.place(row)
  (a, b) = (job.shapes[shapes[at - 1]], job.shapes[shapes[at]])
  start = offsets[at] + b.bounds.left
  apart = start - (offsets[at - 1] + a.bounds.right)
  given = table.distance(a.name, b.name) else return proof_only(false)
  left = left_of(b, distances)
  rights = shapes.map(index => right_of(job.shapes[index], distances))
  proof holds_the_rows_edges(job, distances, table, row, shapes, rights)
  proof_only(
    apart == given
      or (apart > given and any earlier in 0..at {
        other = job.shapes[shapes[earlier]]
        nearer = start - 1 - (offsets[earlier] + other.bounds.right)
        not keeps_clear(rights[earlier], left, nearer, job.options.clearance)
      })
  )
}

// The table gives every pair its computed distance, to within the tolerance.
pub fn tolerance_is_kept(distances: Distances, tolerance: Length, first: Str, second: Str) -> Bool {
  claim result

  computed = distances.distance(first, second) else return true
  given = Table.condense(distances, tolerance).distance(first, second) else return false
  (given - computed).abs() <= tolerance
}

// Each reference and each fixed pair gets exactly its distance, as computed and in the table.
pub fn fixed_distances_are_exact(job: Job, pair: Pair) -> Bool {
  proved require is_chosen(pair, job.reference, job.options)

  claim if succeeds { result }

  distances = Distances.measure(job.shapes, job.reference, job.options)
  table = Table.condense(distances, job.tolerance)
  distances.distance(pair.first, pair.second) == pair.distance
    and table.distance(pair.first, pair.second) == pair.distance
}

// A pair from one group with a reference encloses that reference's white, to within half a unit,
// unless a fixed distance or the clearance decides. `example` is the reference's two shapes.
pub fn white_matches_the_reference(
  job: Job,
  group: Size?,
  reference: Pair,
  pair: (Size, Size),
  example: (Size, Size),
) -> ProofOnly<Bool> {
  proved require job.reference_of(group) == reference
  proved require pair.0 < job.shapes.size, job.is_in(job.shapes[pair.0].name, group)
  proved require pair.1 < job.shapes.size, job.is_in(job.shapes[pair.1].name, group)
  require example.0 < job.shapes.size, job.shapes[example.0].name == reference.first
  require example.1 < job.shapes.size, job.shapes[example.1].name == reference.second

  claim if succeeds { result }

  distances = Distances.measure(job.shapes, job.reference, job.options)
  (a, b) = (job.shapes[pair.0], job.shapes[pair.1])
  (c, d) = (job.shapes[example.0], job.shapes[example.1])
  distance = distances.distance(a.name, b.name) else return proof_only(false)
  (right, left) = (right_of(a, distances), left_of(b, distances))
  eye = eye_of(group, distances)
  white = white_at(distance, a, b, eye, distances)
  standard = white_at(reference.distance, c, d, eye, distances)
  proof is_the_standard(job, distances, group, reference, example)
  proof faces_in_one_group(job, distances, group, pair)
  proof is_fixed_or_wanted(job, distances, a, b, distance)
  proof_only(
    job.fixes(a, b, distances)
      or 2 * (white - standard).abs() <= fine
      or (white > standard and not keeps_clear(right, left, distance - 1, job.options.clearance))
  )
}

// A pair from two groups with references has the white that it would with no groups, once the
// changes to its facing margins are taken off, unless a fixed distance or the clearance decides.
// Those changes are before any margin is raised.
pub fn a_pair_from_two_groups_follows_its_margins(
  job: Job,
  groups: (Size?, Size?),
  pair: (Size, Size),
) -> ProofOnly<Bool> {
  proved require groups.0 != groups.1
  proved require job.reference_of(groups.0) is not none, job.reference_of(groups.1) is not none
  proved require pair.0 < job.shapes.size, job.is_in(job.shapes[pair.0].name, groups.0)
  proved require pair.1 < job.shapes.size, job.is_in(job.shapes[pair.1].name, groups.1)

  claim if succeeds { result }

  options = Options { ..job.options, groups: [], fixed: [] }
  distances = Distances.measure(job.shapes, job.reference, job.options)
  ungrouped = Distances.measure(job.shapes, job.reference, options)
  (a, b, main) = (job.shapes[pair.0], job.shapes[pair.1], ungrouped.catalog.grouping.main)
  distance = distances.distance(a.name, b.name) else return proof_only(false)
  shift = unraised_margins(a, b, distances) - unraised_margins(a, b, ungrouped)
  (right, left) = (right_of(a, distances), left_of(b, distances))
  white = white_at(distance - shift, a, b, main.eye, distances)
  proof faces_in_two_groups(job, distances, ungrouped, options, groups, pair)
  proof is_fixed_or_wanted(job, distances, a, b, distance)
  proof_only(
    job.fixes(a, b, distances)
      or 2 * (white - main.white).abs() <= fine
      or (white > main.white and not keeps_clear(right, left, distance - 1, job.options.clearance))
  )
}

// Two shapes that share no height, and have no set width, are within a unit of their facing margins
// before any is raised, unless a fixed distance or the clearance decides.
pub fn shapes_that_share_no_height_follow_their_margins(
  job: Job,
  groups: (Size?, Size?),
  pair: (Size, Size),
) -> ProofOnly<Bool> {
  proved require job.reference_of(groups.0) is not none, job.reference_of(groups.1) is not none
  proved require pair.0 < job.shapes.size, job.is_in(job.shapes[pair.0].name, groups.0)
  proved require pair.1 < job.shapes.size, job.is_in(job.shapes[pair.1].name, groups.1)
  proved require job.shapes[pair.0].bounds.top <= job.shapes[pair.1].bounds.bottom
    or job.shapes[pair.1].bounds.top <= job.shapes[pair.0].bounds.bottom

  claim if succeeds { result }

  distances = Distances.measure(job.shapes, job.reference, job.options)
  (a, b) = (job.shapes[pair.0], job.shapes[pair.1])
  distance = distances.distance(a.name, b.name) else return proof_only(false)
  margins = unraised_margins(a, b, distances)
  (right, left) = (right_of(a, distances), left_of(b, distances))
  proof faces_that_share_no_height(job, distances, groups, pair)
  proof is_fixed_or_wanted(job, distances, a, b, distance)
  proof_only(
    job.fixes(a, b, distances)
      or (distance - margins).abs() <= 1
      or (distance > margins and not keeps_clear(right, left, distance - 1, job.options.clearance))
  )
}

// Adding a group at the end of the list changes no margin of a shape outside it. Nor does it change
// the computed distance of two such shapes, unless that's fixed before or after.
pub fn a_group_changes_nothing_outside_it(
  job: Job,
  added: Group,
  pair: (Size, Size),
) -> ProofOnly<Bool> {
  proved require pair.0 < job.shapes.size, not added.lists(job.shapes[pair.0].name)
  proved require pair.1 < job.shapes.size, not added.lists(job.shapes[pair.1].name)

  claim if succeeds { result }

  options = Options { ..job.options, groups: job.options.groups + [added] }
  before = Distances.measure(job.shapes, job.reference, job.options)
  after = Distances.measure(job.shapes, job.reference, options)
  (a, b) = (job.shapes[pair.0], job.shapes[pair.1])
  is_same = before.distance(a.name, b.name) == after.distance(a.name, b.name)
  has_same_margins = margins_of(a, before) == margins_of(a, after)
  proof keeps_its_faces(job, options, added, before, after, pair.0)
  proof keeps_its_faces(job, options, added, before, after, pair.1)
  proof_only(
    has_same_margins
      and (is_same or before.is_fixed(a.name, b.name) or after.is_fixed(a.name, b.name))
  )
}

// Two shapes of one group with identical right edges get the same distance before `next`, as
// computed and in the table. With a set width, their widths and their other edges must match too.
pub fn identical_right_edges_are_spaced_alike(
  job: Job,
  group: Size?,
  one: Size,
  other: Size,
  next: Str,
) -> Bool {
  proved require one < job.shapes.size, job.is_in(job.shapes[one].name, group)
  proved require other < job.shapes.size, job.is_in(job.shapes[other].name, group)

  claim if succeeds { result }

  distances = Distances.measure(job.shapes, job.reference, job.options)
  table = Table.condense(distances, job.tolerance)
  (a, b) = (job.shapes[one], job.shapes[other])
  if right_of(a, distances) != right_of(b, distances) or a.heights() != b.heights() { return true }
  if has_other_cell(a, b, distances) { return true }

  proof share_their_faces(job, distances, group, one, other)
  distances.distance(a.name, next) == distances.distance(b.name, next)
    and table.distance(a.name, next) == table.distance(b.name, next)
}

// The same holds for identical left edges, after `previous`.
pub fn identical_left_edges_are_spaced_alike(
  job: Job,
  group: Size?,
  one: Size,
  other: Size,
  previous: Str,
) -> Bool {
  proved require one < job.shapes.size, job.is_in(job.shapes[one].name, group)
  proved require other < job.shapes.size, job.is_in(job.shapes[other].name, group)

  claim if succeeds { result }

  distances = Distances.measure(job.shapes, job.reference, job.options)
  table = Table.condense(distances, job.tolerance)
  (a, b) = (job.shapes[one], job.shapes[other])
  if left_of(a, distances) != left_of(b, distances) or a.heights() != b.heights() { return true }
  if has_other_cell(a, b, distances) { return true }

  proof share_their_faces(job, distances, group, one, other)
  distances.distance(previous, a.name) == distances.distance(previous, b.name)
    and table.distance(previous, a.name) == table.distance(previous, b.name)
}

// A pair with a blank or a shape of set width gets the sum of its facing margins, as computed and
// in the table. Or else it's from two groups and has more, and one unit less wouldn't be clear.
pub fn a_set_width_keeps_the_margins(
  job: Job,
  group: Size,
  first: Str,
  second: Str,
) -> ProofOnly<Bool> {
  proved require job.width_of(group) is not none,
    job.is_in(first, group) or job.is_in(second, group)

  claim if succeeds { result }

  distances = Distances.measure(job.shapes, job.reference, job.options)
  table = Table.condense(distances, job.tolerance)
  computed = distances.distance(first, second) else return proof_only(true)
  before = table.margins(first) else return proof_only(false)
  after = table.margins(second) else return proof_only(false)
  given = table.distance(first, second)
  proof faces_with_a_set_width(job, distances, group, first, second)
  proof_only(
    given == computed
      and (computed == before.right + after.left
        or (computed > before.right + after.left
          and not is_clear_at(computed - 1, first, second, distances)
          and not (job.is_in(first, group) and job.is_in(second, group))))
  )
}

// A row from one group of set width falls into cells of just that width, and each shape or blank
// stands at its left margin from the start of its cell.
pub fn a_row_of_set_width_falls_into_cells(
  job: Job,
  group: Size,
  width: Width,
  row: [Str],
  at: Size,
) -> ProofOnly<Bool> {
  proved require job.width_of(group) == width, every name in row { job.is_in(name, group) }
  require at < row.size

  claim if succeeds { result }

  distances = Distances.measure(job.shapes, job.reference, job.options)
  table = Table.condense(distances, job.tolerance)
  offsets = table.place(row)
  margins = table.margins(row[at]) else return proof_only(false)
  bounds = table.shapes[row[at]].bounds
  proof fills_its_cells(job, distances, table, group, width, row)
  proof falls_into_cells(table, row, offsets, width, row.size)
  proof_only(
    offsets[at] + bounds.left == at * width + margins.left
      and offsets[at] + bounds.right + margins.right == (at + 1) * width
  )
}

// A blank's margins are 0 and its width, whatever the least margin.
pub fn a_blank_has_its_width_on_its_right(job: Job, group: Size, width: Width, name: Str) -> Bool {
  proved require job.width_of(group) == width, job.options.groups[group].blanks().has(name)

  claim if succeeds { result }

  distances = Distances.measure(job.shapes, job.reference, job.options)
  Table.condense(distances, job.tolerance).margins(name) == Margins { left: 0, right: width }
}

// No shape with ink has a margin in the table that's less than the least margin.
pub fn no_margin_is_less_than_the_least(job: Job, at: Size) -> Bool {
  proved require at < job.shapes.size

  claim if succeeds { result }

  distances = Distances.measure(job.shapes, job.reference, job.options)
  margins = Table.condense(distances, job.tolerance).margins(job.shapes[at].name) else return false
  least = job.options.least_margin else return true
  proof fits_between_least_margins(job, distances, at)
  margins.left >= least and margins.right >= least
}

// Without a set width, a least margin raises each smaller margin to just that, and changes no
// other.
pub fn only_smaller_margins_are_raised(
  job: Job,
  least: Coordinate,
  group: Size?,
  at: Size,
) -> Bool {
  proved require job.options.least_margin is none, job.reference_of(group) is not none
  proved require at < job.shapes.size, job.is_in(job.shapes[at].name, group)

  claim if succeeds { result }

  options = Options { ..job.options, least_margin: least }
  before = Distances.measure(job.shapes, job.reference, job.options)
  after = Distances.measure(job.shapes, job.reference, options)
  (one, other) = (margins_of(job.shapes[at], before), margins_of(job.shapes[at], after))
  proof is_in_its_group(job, before, group, at)
  proof keeps_its_faces(job, options, none, before, after, at)
  other == Margins { left: max(one.left, least), right: max(one.right, least) }
}

// With a set width, a margin that's too small becomes the least margin, and the other gives up as
// much.
pub fn a_shape_of_set_width_slides(job: Job, least: Coordinate, group: Size, at: Size) -> Bool {
  proved require job.options.least_margin is none, job.width_of(group) is not none
  proved require at < job.shapes.size, job.is_in(job.shapes[at].name, group)

  claim if succeeds { result }

  options = Options { ..job.options, least_margin: least }
  before = Distances.measure(job.shapes, job.reference, job.options)
  after = Distances.measure(job.shapes, job.reference, options)
  (one, other) = (margins_of(job.shapes[at], before), margins_of(job.shapes[at], after))
  slide = max(least - one.left, 0) - max(least - one.right, 0)
  proof keeps_its_cell(job, options, before, after, group, at)
  other == Margins { left: one.left + slide, right: one.right - slide }
}

// A least margin changes no computed distance of two shapes that have no set width.
pub fn a_least_margin_keeps_the_distances(
  job: Job,
  least: Coordinate,
  groups: (Size?, Size?),
  pair: (Size, Size),
) -> Bool {
  proved require job.options.least_margin is none
  proved require job.reference_of(groups.0) is not none, job.reference_of(groups.1) is not none
  proved require pair.0 < job.shapes.size, job.is_in(job.shapes[pair.0].name, groups.0)
  proved require pair.1 < job.shapes.size, job.is_in(job.shapes[pair.1].name, groups.1)

  claim if succeeds { result }

  options = Options { ..job.options, least_margin: least }
  before = Distances.measure(job.shapes, job.reference, job.options)
  after = Distances.measure(job.shapes, job.reference, options)
  (a, b) = (job.shapes[pair.0], job.shapes[pair.1])
  proof keeps_its_faces_and_fixed_distance(job, options, before, after, groups, pair)
  before.distance(a.name, b.name) == after.distance(a.name, b.name)
}

// The rest are the terms of the laws.

spec fn Job.is_in(self, name: Str, group: Size?) -> Bool {
  at = group else return every each in @options.groups { not each.lists(name) }
  at < @options.groups.size and @options.groups[at].lists(name)
}

spec fn Job.reference_of(self, group: Size?) -> Pair? {
  at = group else return @reference
  if @options.groups.get(at)?.rule is some(:reference(own)) { own } else { none }
}

spec fn Job.width_of(self, group: Size) -> Width? {
  if @options.groups.get(group)?.rule is some(:width(width, _)) { width } else { none }
}

// Says that two shapes have the same facing faces as a reference or a fixed pair.
spec fn Job.fixes(self, a: Shape, b: Shape, distances: Distances) -> Bool {
  entries = distances.catalog.shapes
  any pair: Pair {
    is_chosen(pair, @reference, @options)
      and entries.get(pair.first)?.right == entries.get(a.name)?.right
      and entries.get(pair.second)?.left == entries.get(b.name)?.left
  }
}

// Says that two shapes or blanks keep the clearance at this distance.
spec fn is_clear_at(distance: Int, first: Str, second: Str, distances: Distances) -> Bool {
  catalog = distances.catalog
  catalog.is_clear(catalog.shapes[first].right, catalog.shapes[second].left, distance)
}

// Says that the first shape has a set width, and that the second's bounds are wider or narrower, or
// one of its edges differs.
fn has_other_cell(a: Shape, b: Shape, distances: Distances) -> Bool {
  grouping = distances.catalog.grouping
  grouping.members.get(a.name) is some(group)
    and grouping.spacings[group] is :width(_)
    and (a.bounds.right - a.bounds.left != b.bounds.right - b.bounds.left
      or a.sample(grouping.main.eye.step) != b.sample(grouping.main.eye.step))
}

// These two sample one of a shape's edges.
fn left_of(shape: Shape, distances: Distances) -> Profile {
  claim if distances.catalog.has_sampled(shape) {
    left_face(shape.name, distances).profile() == result
  }

  shape.sample(distances.catalog.grouping.main.eye.step).0
}

fn right_of(shape: Shape, distances: Distances) -> Profile {
  claim if distances.catalog.has_sampled(shape) {
    right_face(shape.name, distances).profile() == result
  }

  shape.sample(distances.catalog.grouping.main.eye.step).1
}

fn left_face(name: Str, distances: Distances) -> read Face {
  distances.catalog.left_faces.key_at(distances.catalog.shapes[name].left)
}

fn right_face(name: Str, distances: Distances) -> read Face {
  distances.catalog.right_faces.key_at(distances.catalog.shapes[name].right)
}

// Returns the margins that a table gives.
fn margins_of(shape: Shape, distances: Distances) -> Margins {
  claim if distances.catalog.look_up(shape.name) is some((_, (left, right))) {
    result == Margins { left: left.margin, right: right.margin }
  }

  Table.condense(distances, 0).margins(shape.name) else panic("it was measured")
}

// Returns the sum of the facing margins of two shapes with no set width, before any is raised.
fn unraised_margins(a: Shape, b: Shape, distances: Distances) -> Int {
  right_face(a.name, distances).view().margin + left_face(b.name, distances).view().margin
}

fn eye_of(group: Size?, distances: Distances) -> Eye {
  claim result == distances.catalog.grouping.standard_of(group).eye

  grouping = distances.catalog.grouping
  if group is some(at) and grouping.spacings[at] is :standard(own) { return own.eye }
  grouping.main.eye
}

// Returns the white that two shapes enclose at this distance.
fn white_at(distance: Int, a: Shape, b: Shape, eye: Eye, distances: Distances) -> Int {
  right = eye.look_at(right_of(a, distances), a.heights())
  left = eye.look_at(left_of(b, distances), b.heights())
  distance * fine + eye.white_between(right, left)
}
