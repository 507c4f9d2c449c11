// Distances, condensed to a margin on each side of each shape and corrections for some pairs.

import ./catalogs { Entry }
import ./classes { Classes }
import ./distances { Distances }
import ./errors { SpacingError }
import ./faces { Face }
import ./frontier { Frontier }
import ./profiles { Profile, keeps_clear }
import ./standards { Margins }
import ./tallies { Leeway, Tally }
import ./twins { Twins }
import ./units { Length, Width }

// An amount to add between any shape of one class and any shape of another. The first is a position
// in `Table.right_classes()`, and the second in `Table.left_classes()`.
pub data Correction { first_class: Size, second_class: Size, amount: Int }

// An amount to add between some shapes in place of their classes' correction, so it may be 0. The
// shapes in each list have facing edges that are sampled the same.
pub data Exception { first: List<Text>, second: List<Text>, amount: Int }

pub type Table {
  internal readonly shapes: Map<Text, Entry>,
  draft: Draft,
  // The exceptions, by the first shape's right face and the second one's left.
  exception_amounts: Map<(Size, Size), Int>,
  // What `place` needs to keep shapes clear that aren't neighbors. There's a profile for each face.
  internal readonly clearance: Length,
  internal readonly left_profiles: List<Profile>,
  internal readonly right_profiles: List<Profile>,
}

// All of a table but its exceptions. It only decides how short the table is, and never whether it's
// right.
type Draft {
  left: TableSide,
  right: TableSide,
  // The corrections, by the first shape's right class and the second one's left.
  class_amounts: Map<(Size, Size), Int>,
}

// The margins, classes and twins of all the left faces, or of all the right ones.
type TableSide { margins: List<Int>, classes: Classes, twins: Twins }

// A larger tolerance gives a shorter list of corrections.
pub fn Table.condense(distances: Distances, tolerance: Length) -> Table {
  claim identical(result.shapes, distances.catalog.shapes)
    and result.clearance == distances.catalog.clearance
  claim every left in 0..distances.catalog.left_faces.size {
    face = distances.catalog.left_faces.key_at(left)
    result.left_profiles.get(left) == face.profile() and result.left_margin(left) == face.margin
  }

  claim every right in 0..distances.catalog.right_faces.size {
    face = distances.catalog.right_faces.key_at(right)
    result.right_profiles.get(right) == face.profile() and result.right_margin(right) == face.margin
  }

  claim every right in 0..distances.catalog.right_faces.size {
    every left in 0..distances.catalog.left_faces.size {
      distances.target(right, left).accepts(result.between(right, left), tolerance)
        and distances.keeps_cells(right, left, result.between(right, left))
    }
  }

  // A table that made every pair an exception would meet that claim, but not this one.
  claim result.draft.needs_all(result.exception_amounts, distances, tolerance)

  draft = Draft.new(distances, tolerance)
  Table {
    shapes: distances.catalog.shapes,
    exception_amounts: draft.exceptions(distances, tolerance),
    draft,
    clearance: distances.catalog.clearance,
    left_profiles: distances.catalog.left_faces.map(face => face.profile()),
    right_profiles: distances.catalog.right_faces.map(face => face.profile()),
  }
}

fn Draft.new(distances: Distances, tolerance: Length) -> Draft {
  var draft = Draft {
    left: TableSide.new(distances.catalog.left_faces),
    right: TableSide.new(distances.catalog.right_faces),
    class_amounts: Map(),
  }

  for right_class, rights in draft.right.classes.members {
    for left_class, lefts in draft.left.classes.members {
      amount = draft.tally(distances, rights, lefts, tolerance).shared_correction()
      if amount != 0 { draft.class_amounts[(right_class, left_class)] = amount }
    }
  }

  draft
}

fn TableSide.new(faces: Set<Face>) -> TableSide {
  TableSide {
    margins: faces.map(face => face.margin),
    classes: Classes.group(faces),
    twins: Twins.find(faces),
  }
}

// Counts what the pairs from two classes want. A pair that wants just what its leaders do isn't
// counted again, or twins would have more say in the correction than identical faces have.
fn Draft.tally(
  self,
  distances: Distances,
  rights: [Size],
  lefts: [Size],
  tolerance: Length,
) -> Tally {
  var tally = Tally.new()
  for right in rights {
    for left in lefts {
      wanted = @wanted(distances, right, left, tolerance)
      leaders = @leaders(right, left)
      repeats_its_leaders =
        leaders != (right, left) and wanted == @wanted(distances, leaders.0, leaders.1, tolerance)
      if not repeats_its_leaders { tally.add(wanted) }
    }
  }

  tally
}

fn Draft.leaders(self, right: Size, left: Size) -> (Size, Size) {
  (@right.twins.leader_of(right), @left.twins.leader_of(left))
}

// Returns the amounts that may be added to the margins of a right face and a left one.
fn Draft.wanted(self, distances: Distances, right: Size, left: Size, tolerance: Length) -> Leeway {
  Leeway.new(distances.target(right, left), @right.margins[right] + @left.margins[left], tolerance)
}

fn Draft.correction(self, right: Size, left: Size) -> Int {
  @class_amounts.get((@right.classes.of_face[right], @left.classes.of_face[left])) else 0
}

// Mends every pair of faces that the draft leaves outside its leeway.
fn Draft.exceptions(self, distances: Distances, tolerance: Length) -> Map<(Size, Size), Int> {
  spec right_count = distances.catalog.right_faces.size
  spec left_count = distances.catalog.left_faces.size

  claim every right in 0..right_count {
    every left in 0..left_count {
      given = @between(result.get((right, left)), right, left)
      distances.target(right, left).accepts(given, tolerance)
        and distances.keeps_cells(right, left, given)
    }
  }

  claim @needs_all(result, distances, tolerance)

  var amounts = Map<(Size, Size), Int>()
  for right in 0..distances.catalog.right_faces.size {
    for left in 0..distances.catalog.left_faces.size {
      // A pair is right once the loops have passed it, or it has an exception.
      invariant every r in 0..right_count {
        every l in 0..left_count {
          if r < right or (r == right and l < left) or amounts.has((r, l)) {
            given = @between(amounts.get((r, l)), r, l)
            distances.target(r, l).accepts(given, tolerance) and distances.keeps_cells(r, l, given)
          }
        }
      }

      wanted = @wanted(distances, right, left, tolerance)
      if not wanted.allows(@correction(right, left)) { amounts[(right, left)] = wanted.ideal }
    }
  }

  amounts
}

// Like the two methods below, this returns none if a name is unknown.
pub fn Table.margins(self, name: Str) -> Margins? {
  entry = try @shapes.get(name)
  Margins { left: @draft.left.margins[entry.left], right: @draft.right.margins[entry.right] }
}

// Returns what to add to a pair's facing margins. It's 0 for most pairs.
pub fn Table.correction(self, first: Str, second: Str) -> Int? {
  (right, left) = ((try @shapes.get(first)).right, (try @shapes.get(second)).left)
  @exception_amounts.get((right, left)) else @draft.correction(right, left)
}

// Returns the distance between a pair's bounds.
pub fn Table.distance(self, first: Str, second: Str) -> Int? {
  claim (result is not none) == (@shapes.has(first) and @shapes.has(second))
  claim if result is some(distance) {
    distance == @between(@shapes[first].right, @shapes[second].left)
  }

  (try @margins(first)).right + (try @correction(first, second)) + (try @margins(second)).left
}

// Sets shapes in a row that starts at x = 0, and returns what to add to each one's x coordinates.
// Each stands at the table's distance from the one before it, or as little further right as keeps
// it clear of all the earlier ones.
pub fn Table.place(self, names: [Str]) -> List<Int> fails SpacingError {
  claim succeeds == every name in names { @shapes.has(name) }
  claim if fails problem {
    problem is :unknown_shape(unknown)
      and not @shapes.has(unknown)
      and any name in names { name == unknown }
  }

  claim if succeeds { result.size == names.size and @is_row(names, result) }

  var offsets = List<Int>(), frontier = Frontier.new(), x = 0
  for at, name in names {
    // x is where the last shape's bounds end.
    invariant if at == 0 {
      x == 0
    } else {
      x == offsets[at - 1] + @shapes[names[at - 1]].bounds.right
    }

    invariant offsets.size == at and @is_row(names, offsets)

    // The frontier allows just what the shapes so far would.
    invariant every left: Profile {
      every start: Int {
        frontier.allows(left, start) == @is_clear(names, offsets, at, left, start)
      }
    }

    entry = @shapes.get(name) else fail :unknown_shape(name)
    x += if at == 0 {
      @draft.left.margins[entry.left]
    } else {
      @distance(names[at - 1], name) else panic("both were found")
    }

    x = frontier.first_clear(@left_profiles[entry.left], x)
    offsets.push(x - entry.bounds.left)
    x += entry.bounds.right - entry.bounds.left
    frontier.add(@right_profiles[entry.right], x, @clearance)
  }

  offsets
}

// Returns the names of the shapes whose left edges are alike, for each class.
pub fn Table.left_classes(self) -> List<List<Text>> {
  @names_by(@draft.left.classes.members.size, entry => @draft.left.classes.of_face[entry.left])
}

// Returns the names of the shapes whose right edges are alike, for each class.
pub fn Table.right_classes(self) -> List<List<Text>> {
  @names_by(@draft.right.classes.members.size, entry => @draft.right.classes.of_face[entry.right])
}

pub fn Table.corrections(self) -> List<Correction> {
  @draft.class_amounts.map(((first_class, second_class), amount) => Correction {
    first_class,
    second_class,
    amount,
  })
}

// No pair of shapes is in more than one exception.
pub fn Table.exceptions(self) -> List<Exception> {
  (right_count, left_count) = (@draft.right.margins.size, @draft.left.margins.size)
  by_right = @names_by(right_count, entry => entry.right)
  by_left = @names_by(left_count, entry => entry.left)
  by_right_leader = @names_by(right_count, entry => @draft.right.twins.leader_of(entry.right))
  by_left_leader = @names_by(left_count, entry => @draft.left.twins.leader_of(entry.left))

  // These pairs of leaders are listed with all their followers, which then aren't listed again.
  var shared = Set<(Size, Size)>()
  for (right, left), amount in @exception_amounts {
    if @is_shared_by_twins(right, left, amount) { shared.add((right, left)) }
  }

  @exception_amounts.filter_map(((right, left), amount) => {
    leaders = @draft.leaders(right, left)
    if not shared.has(leaders) {
      return Exception { first: by_right[right], second: by_left[left], amount }
    }

    if leaders != (right, left) { return none }
    Exception { first: by_right_leader[right], second: by_left_leader[left], amount }
  })
}

// Says that both faces are leaders, that at least one has followers, and that every pair of the
// faces that they lead has an exception of this amount.
fn Table.is_shared_by_twins(self, right: Size, left: Size, amount: Int) -> Bool {
  (rights, lefts) = (@draft.right.twins, @draft.left.twins)
  @draft.leaders(right, left) == (right, left)
    and (rights.has_followers(right) or lefts.has_followers(left))
    and rights.all_led_by(right, one => {
      lefts.all_led_by(left, other => @exception_amounts.get((one, other)) == amount)
    })
}

fn Table.names_by(self, group_count: Size, group_of: fn(Entry) -> Size) -> List<List<Text>> {
  var groups = List.filled(group_count, List<Text>())
  for name, entry in @shapes { groups[group_of(entry)].push(name) }
  groups
}

// Says that once they're moved, the first shape's bounds are its left margin from x = 0. Each other
// shape is clear of all the earlier ones, and is at the table's distance from the one just before
// it, or as little further as it can be.
internal spec fn Table.is_row(self, names: [Str], offsets: [Int]) -> Bool {
  offsets.size <= names.size and every at in 0..offsets.size { @is_placed(names, offsets, at) }
}

internal spec fn Table.is_placed(self, names: [Str], offsets: [Int], at: Int) -> Bool {
  if not (0 <= at < offsets.size <= names.size) { return false }
  entry = @shapes.get(names[at]) else return false
  start = offsets[at] + entry.bounds.left
  if at == 0 { return @draft.left.margins.get(entry.left) == start }

  before = @shapes.get(names[at - 1]) else return false
  left = @left_profiles.get(entry.left) else return false
  wanted = offsets[at - 1] + before.bounds.right + @between(before.right, entry.left)
  @is_clear(names, offsets, at, left, start)
    and (start == wanted or (start > wanted and not @is_clear(names, offsets, at, left, start - 1)))
}

// Says that a shape whose bounds begin at `start` is clear of the row's first `count` shapes.
internal spec fn Table.is_clear(
  self,
  names: [Str],
  offsets: [Int],
  count: Int,
  left: Profile,
  start: Int,
) -> Bool {
  count <= min(names.size, offsets.size) and every at in 0..count {
    @shapes.get(names[at]) is some(entry)
      and @right_profiles.get(entry.right) is some(right)
      and keeps_clear(right, left, start - (offsets[at] + entry.bounds.right), @clearance)
  }
}

internal spec fn Table.left_margin(self, left: Size) -> Int? { @draft.left.margins.get(left) }

internal spec fn Table.right_margin(self, right: Size) -> Int? { @draft.right.margins.get(right) }

// The distance that the table gives a right face and then a left one.
internal spec fn Table.between(self, right: Size, left: Size) -> Int {
  @draft.between(@exception_amounts.get((right, left)), right, left)
}

// Says that each exception is for a pair that would be wrong without it, and makes that pair exact.
spec fn Draft.needs_all(
  self,
  exceptions: Map<(Size, Size), Int>,
  distances: Distances,
  tolerance: Int,
) -> Bool {
  every right in 0..distances.catalog.right_faces.size {
    every left in 0..distances.catalog.left_faces.size {
      if exceptions.get((right, left)) is some(amount) {
        target = distances.target(right, left)
        not target.accepts(@between(none, right, left), tolerance)
          and @between(amount, right, left) == target.distance
      }
    }
  }
}

// The defaults are for faces that don't exist, since a spec function needs a value for any input.
spec fn Draft.between(self, exception: Int?, right: Size, left: Size) -> Int {
  classes = (@right.classes.of_face.get(right) else 0, @left.classes.of_face.get(left) else 0)
  amount = exception else (@class_amounts.get(classes) else 0)
  (@right.margins.get(right) else 0) + amount + (@left.margins.get(left) else 0)
}

// Says that the name's margins and bounds add up to the width.
internal spec fn Table.fills_cell(self, name: Str, width: Int) -> Bool {
  @shapes.get(name) is some(entry)
    and @left_margin(entry.left) is some(left)
    and @right_margin(entry.right) is some(right)
    and left + (entry.bounds.right - entry.bounds.left) + right == width
}

// Says that a pair has the sum of its facing margins, and is clear there.
internal spec fn Table.keeps_margins(self, first: Str, second: Str) -> Bool {
  @shapes.get(first) is some(one)
    and @shapes.get(second) is some(other)
    and @right_margin(one.right) is some(before)
    and @left_margin(other.left) is some(after)
    and @right_profiles.get(one.right) is some(right)
    and @left_profiles.get(other.left) is some(left)
    and @between(one.right, other.left) == before + after
    and keeps_clear(right, left, before + after, @clearance)
}

// Two shapes that would be clear in adjoining cells are clear in any others, so no shape is moved.
internal proof fn falls_into_cells(
  table: Table,
  row: [Str],
  offsets: [Int],
  width: Width,
  count: Size,
) {
  require count <= row.size, offsets.size == row.size, table.is_row(row, offsets)
  require every i in 0..row.size { table.fills_cell(row[i], width) }
  require every i in 0..row.size {
    every j in 0..row.size { table.keeps_margins(row[i], row[j]) }
  }

  claim every i in 0..count {
    table.shapes.get(row[i]) is some(entry)
      and table.left_margin(entry.left) == offsets[i] + entry.bounds.left - i * width
  }

  if count > 0 {
    falls_into_cells(table, row, offsets, width, count - 1)
    prove table.is_placed(row, offsets, count - 1)
    prove every i in 0..count - 1 { (i + 1) * width <= (count - 1) * width }
  }
}
