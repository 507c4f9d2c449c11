// The distance that each pair of shapes should have.
//
// A distance belongs to a pair of faces and not to a pair of shapes, and identical faces are stored
// once. So shapes that turn identical faces to each other can't be spaced differently.

import ./cells { Occupant, least_width }
import ./errors { SpacingError }
import ./faces { Face, blank_faces, fills, wanted_distance }
import ./groups { Grouping, has_shape, is_grouping_fault, is_membership_of }
import ./options { Group, Options, Pair, chosen_pairs, is_chosen }
import ./profiles { Profile, closest_distance, keeps_clear }
import ./shapes { Bounds, Shape }
import ./standards { Margins }
import ./units { Coordinate, Length, Width }

// A blank's bounds.
const no_bounds = Bounds { left: 0, right: 0, bottom: 0, top: 0 }

// A shape's bounds, and its faces as positions in `left_faces` and `right_faces`.
internal data Entry { bounds: Bounds, left: Size, right: Size }

pub type Distances {
  internal readonly grouping: Grouping,
  internal readonly clearance: Length,
  internal readonly least_margin: Coordinate?,
  internal readonly shapes: Map<Text, Entry>,
  internal readonly left_faces: Set<Face>,
  internal readonly right_faces: Set<Face>,
  // The references and the fixed pairs, by their right face and then their left.
  internal readonly fixed: Map<(Size, Size), Pair>,
}
  claim every _, entry in @shapes {
    entry.left < @left_faces.size and entry.right < @right_faces.size
  }
  claim every positions, pair in @fixed {
    positions.0 < @right_faces.size
      and positions.1 < @left_faces.size
      and not @right_faces.key_at(positions.0).has_set_width()
      and not @left_faces.key_at(positions.1).has_set_width()
      and keeps_clear(
        @right_faces.key_at(positions.0).profile(),
        @left_faces.key_at(positions.1).profile(),
        pair.distance,
        @clearance,
      )
  }

// Samples the shapes, and takes the white that each reference pair encloses as its standard.
pub fn Distances.measure(shapes: [Shape], reference: Pair, options: Options) -> Distances
    fails SpacingError {
  claim if succeeds { result.has_measured(shapes, reference, options) }
  claim if succeeds {
    result.has_blanks(options.groups) and result.has_set_widths_apart_from(shapes)
  }

  claim if succeeds {
    every group in options.groups {
      if group.rule is :width(width, _) {
        result.has_room(group.names, width) and result.fits_margins(group.names, width)
      }
    }
  }

  // The references and the fixed pairs are kept, and nothing else is fixed.
  claim if succeeds {
    every pair: Pair {
      if is_chosen(pair, reference, options) { result.has_fixed(pair) }
    }
  }

  claim if succeeds { result.fixes_only(reference, options) }

  // A name that's used twice is never accepted, and each refusal has its cause. For a width that
  // breaks the clearance, the cause is claimed by `least_width` in cells.stet.
  claim if succeeds { has_unique_names(shapes) }
  claim if fails problem {
    is_grouping_fault(problem, shapes, reference, options.groups) or match problem {
      :duplicate_name(name) => is_used_twice(name, shapes)
      :unknown_shape(name) => not has_shape(shapes, name)
        and (every group in options.groups { not group.lists(name) })
        and any pair in options.fixed { pair.names(name) }
      :too_close(pair, closest) =>
        is_chosen(pair, reference, options) and pair.distance < closest <= options.clearance
      :conflict(earlier, later) => is_chosen(earlier, reference, options)
        and is_chosen(later, reference, options)
        and earlier.distance != later.distance
      :has_set_width(pair) => options.fixed.has(pair) and any group in options.groups {
        group.rule is :width(_, _) and (group.lists(pair.first) or group.lists(pair.second))
      }
      :too_narrow(at, least) =>
        options.groups.get(at)?.rule is some(:width(width, _)) and width < least
      :too_narrow_for_margin(at, least) => options.least_margin is some(margin)
        and options.groups.get(at)?.rule is some(:width(width, _))
        and width < least
        and any shape in shapes {
          options.groups[at].names.has(shape.name)
            and least == shape.bounds.right - shape.bounds.left + 2 * margin
        }
      :listed_twice(_) | :outside_group(_) => false
    }
  }

  var distances = Distances.sample(shapes, reference, options)
  distances.add_blanks(options.groups)
  prove every name: Text {
    if distances.look_up(name) is some((_, (left, right)))
        and (left.has_set_width() or right.has_set_width()) {
      distances.grouping.width_of(distances.grouping.members.get(name)) is not none
    }
  }

  distances.check_widths(options.groups)
  distances.fix_all(chosen_pairs(reference, options))
  distances
}

// Measures each reference pair and each shape, but adds no blank and fixes no distance.
fn Distances.sample(shapes: [Shape], reference: Pair, options: Options) -> Distances
    fails SpacingError {
  claim if succeeds { result.has_measured(shapes, reference, options) }
  claim if succeeds { result.fixed.is_empty() and has_unique_names(shapes) }
  claim if succeeds {
    every name, _ in result.shapes { has_shape(shapes, name) }
  }

  claim if fails problem {
    is_grouping_fault(problem, shapes, reference, options.groups)
      or (problem is :duplicate_name(name) and is_used_twice(name, shapes))
  }

  var distances = Distances {
    grouping: Grouping.new(shapes, reference, options),
    clearance: options.clearance,
    least_margin: options.least_margin,
    shapes: Map(),
    left_faces: Set(),
    right_faces: Set(),
    fixed: Map(),
  }

  for at, shape in shapes {
    invariant every name, _ in distances.shapes {
      any i in 0..at { shapes[i].name == name }
    }

    invariant every done in shapes[..at] { distances.has_sampled(done) }

    if distances.shapes.has(shape.name) { fail :duplicate_name(shape.name) }
    distances.store(shape.name, shape.bounds, distances.grouping.faces(shape, options.least_margin))
  }

  distances
}

// Returns the distance for a pair, or none if either name is unknown.
pub fn Distances.distance(self, first: Str, second: Str) -> Int? {
  claim (result is not none) == (@shapes.has(first) and @shapes.has(second))
  claim if result is some(distance) {
    distance == @target(@shapes[first].right, @shapes[second].left).distance
  }

  @target((try @shapes.get(first)).right, (try @shapes.get(second)).left).distance
}

// The distance for a right face and then a left one, and what keeps a table from giving another.
internal data Target { distance: Int, closest: Int?, is_exact: Bool }

internal fn Distances.target(self, right: Size, left: Size) -> Target {
  claim result.distance >= (result.closest else result.distance)
  claim every distance: Int {
    if distance >= (result.closest else distance) { @is_clear(right, left, distance) }
  }

  claim if @fixed.get((right, left)) is some(pair) {
    result.is_exact and result.distance == pair.distance
  }

  claim if @has_set_width(right, left) { result.is_exact }

  // Any other pair has the distance that its faces want, or more if it can't come closer.
  claim if not @fixed.has((right, left)) {
    wanted = @wanted(right, left)
    result.distance == wanted
      or (result.distance > wanted and not @is_clear(right, left, result.distance - 1))
  }

  closest = @closest(right, left)
  if @fixed.get((right, left)) is some(pair) {
    return Target { distance: pair.distance, closest, is_exact: true }
  }

  wanted = @wanted(right, left)
  Target {
    distance: max(wanted, closest else wanted),
    closest,
    is_exact: @has_set_width(right, left),
  }
}

internal fn Distances.has_set_width(self, right: Size, left: Size) -> Bool {
  @right_faces.key_at(right).has_set_width() or @left_faces.key_at(left).has_set_width()
}

fn Distances.wanted(self, right: Size, left: Size) -> Int {
  wanted_distance(@right_faces.key_at(right), @left_faces.key_at(left))
}

fn Distances.closest(self, right: Size, left: Size) -> Int? {
  closest_distance(
    @right_faces.key_at(right).profile(),
    @left_faces.key_at(left).profile(),
    @clearance,
  )
}

fn Distances.add_blanks(edit self, groups: [Group]) {
  proved require is_membership_of(@grouping.members, groups)

  claim @has_blanks(groups)
  claim every name: Text {
    @look_up(name) == (old self).look_up(name) or any group in groups { group.blanks().has(name) }
  }

  for at, group in groups {
    invariant @has_blanks(groups[..at])
    invariant every name: Text {
      @look_up(name) == (old self).look_up(name) or any done in groups { done.blanks().has(name) }
    }

    :width(width, blanks) = group.rule else continue
    faces = blank_faces(@grouping.main, at, width)
    for i, name in blanks {
      invariant @has_blanks(groups[..at])
      invariant every other: Text {
        @look_up(other) == (old self).look_up(other)
          or any done in groups { done.blanks().has(other) }
      }

      invariant every done in blanks[..i] { @has_blank(done, at, width) }

      @store(name, no_bounds, faces)
    }
  }
}

fn Distances.store(edit self, name: Str, bounds: Bounds, faces: (Face, Face)) {
  claim @look_up(name) == (bounds, faces)
  claim every other: Text {
    other == name or @look_up(other) == (old self).look_up(other)
  }

  @shapes[name] = Entry {
    bounds,
    left: intern(edit @left_faces, faces.0),
    right: intern(edit @right_faces, faces.1),
  }
}

fn Distances.check_widths(self, groups: [Group]) fails SpacingError {
  claim if succeeds {
    every group in groups {
      if group.rule is :width(width, _) {
        @has_room(group.names, width) and @fits_margins(group.names, width)
      }
    }
  }

  claim if fails problem {
    problem is :too_narrow(at, least) | :too_narrow_for_margin(at, least)
      and groups.get(at)?.rule is some(:width(width, _))
      and width < least
      and (problem is :too_narrow(_, _) or @just_fits_margins(groups[at].names, least))
  }

  for at, group in groups {
    :width(width, _) = group.rule else continue
    for_margins = @width_for_margins(group.names)
    least = @least_width(group.names, max(width, for_margins else width))
    if least == width { continue }
    if least == for_margins { fail :too_narrow_for_margin(at, least) }
    fail :too_narrow(at, least)
  }
}

// Returns the width of the widest shape between two least margins, if there's one of each.
fn Distances.width_for_margins(self, names: [Text]) -> Int? {
  claim every width: Int {
    if width >= (result else width) { @fits_margins(names, width) }
  }

  claim if result is some(width) { @just_fits_margins(names, width) }

  least = try @least_margin
  names.map(name => @shapes[name].bounds.right - @shapes[name].bounds.left + 2 * least).max()
}

fn Distances.least_width(self, names: [Text], from: Width) -> Width {
  claim if result <= from { @has_room(names, from) }

  occupants = names.map(name => @occupant(name))
  prove every at in 0..names.size {
    @look_up(names[at]) is some((bounds, (left, right)))
      and occupants[at].left == left.profile()
      and occupants[at].right == right.profile()
      and if fills(bounds, left, right, from, @least_margin) {
        occupants[at].left_in(from) == left.margin and occupants[at].right_in(from) == right.margin
      }
  }

  least_width(occupants, from, @clearance)
}

fn Distances.occupant(self, name: Str) -> Occupant {
  entry = @shapes[name]
  (left, right) = (@left_faces.key_at(entry.left), @right_faces.key_at(entry.right))
  Occupant {
    bounds: entry.bounds,
    margins: Margins { left: left.main_view.margin, right: right.main_view.margin },
    least_margin: @least_margin,
    left: left.profile(),
    right: right.profile(),
  }
}

fn Distances.fix_all(edit self, pairs: [Pair]) fails SpacingError {
  proved require @fixed.is_empty()

  claim if succeeds {
    every pair in pairs { @has_fixed(pair) }
  }

  claim every positions, pair in @fixed { pairs.has(pair) and @facing_positions(pair) == positions }
  claim if fails problem {
    any pair in pairs { @refuses(pair, problem) }
  }

  for at, pair in pairs {
    invariant every done in pairs[..at] { @has_fixed(done) }
    invariant every positions, kept in @fixed {
      pairs.has(kept) and @facing_positions(kept) == positions
    }

    @fix(pair)
  }
}

fn Distances.fix(edit self, pair: Pair) fails SpacingError {
  claim succeeds == (old self).can_fix(pair)
  claim if fails problem { @refuses(pair, problem) }

  right = (@shapes.get(pair.first) else fail :unknown_shape(pair.first)).right
  left = (@shapes.get(pair.second) else fail :unknown_shape(pair.second)).left
  if @has_set_width(right, left) { fail :has_set_width(pair) }
  if @closest(right, left) is some(closest) and pair.distance < closest {
    fail :too_close(pair, closest)
  }

  if @fixed.get((right, left)) is some(earlier) and earlier.distance != pair.distance {
    fail :conflict(earlier, pair)
  }

  @fixed[(right, left)] = pair
}

// Returns the face's position, adding it if it's new.
fn intern(edit faces: Set<Face>, face: Face) -> Size {
  faces.add(face)
  faces.position(face) else panic("it was just added")
}

internal spec fn Distances.is_clear(self, right: Size, left: Size, distance: Int) -> Bool {
  keeps_clear(
    @right_faces.key_at(right).profile(),
    @left_faces.key_at(left).profile(),
    distance,
    @clearance,
  )
}

// Says that if a pair has a set width, and is clear at its facing margins, then that's its
// distance.
internal spec fn Distances.keeps_cells(self, right: Size, left: Size, distance: Int) -> Bool {
  (first, second) = (@right_faces.key_at(right), @left_faces.key_at(left))
  margins = first.margin + second.margin
  if (first.has_set_width() or second.has_set_width()) and @is_clear(right, left, margins) {
    distance == margins
  }
}

// The bounds that a name leads to, and its left face and its right one.
internal spec fn Distances.look_up(self, name: Str) -> (Bounds, (Face, Face))? {
  entry = try @shapes.get(name)
  (entry.bounds, (@left_faces.key_at(entry.left), @right_faces.key_at(entry.right)))
}

// Says that the shape's name leads to its bounds, and to the faces that its group gives it.
internal spec fn Distances.has_sampled(self, shape: Shape) -> Bool {
  @look_up(shape.name) is some((bounds, (left, right)))
    and bounds == shape.bounds
    and @grouping.are_faces_of(shape, @least_margin, left, right)
}

internal spec fn Distances.has_measured(
  self,
  shapes: [Shape],
  reference: Pair,
  options: Options,
) -> Bool {
  @clearance == options.clearance
    and @least_margin == options.least_margin
    and @grouping.follows(shapes, reference, options)
    and every shape in shapes { @has_sampled(shape) }
}

internal spec fn Distances.has_blanks(self, groups: [Group]) -> Bool {
  every at in 0..groups.size {
    if groups[at].rule is :width(width, blanks) {
      every name in blanks { @has_blank(name, at, width) }
    }
  }
}

// Says that the name leads to empty bounds and no ink, with all the width on its right.
internal spec fn Distances.has_blank(self, name: Str, group: Size, width: Int) -> Bool {
  @look_up(name) is some((bounds, (left, right)))
    and bounds == no_bounds
    and left.margin == 0
    and right.margin == width
    and every face in [left, right] {
      face.group() == group and face.has_set_width() and face.profile().insets.is_empty()
    }
}

// Says that any name but those of the shapes has a set width, as a blank does.
internal spec fn Distances.has_set_widths_apart_from(self, shapes: [Shape]) -> Bool {
  every name: Text {
    if @look_up(name) is some((_, (left, right))) {
      has_shape(shapes, name) or (left.has_set_width() and right.has_set_width())
    }
  }
}

// Says that any two of the named shapes that fill this width are clear at their facing margins.
internal spec fn Distances.has_room(self, names: [Text], width: Int) -> Bool {
  every first in names {
    every second in names {
      if @look_up(first) is some((one, (before, right)))
          and fills(one, before, right, width, @least_margin)
          and @look_up(second) is some((other, (left, after)))
          and fills(other, left, after, width, @least_margin) {
        keeps_clear(right.profile(), left.profile(), right.margin + left.margin, @clearance)
      }
    }
  }
}

// Says that at this width, each of the named shapes has room for the least margin on both sides.
internal spec fn Distances.fits_margins(self, names: [Text], width: Int) -> Bool {
  every name in names {
    if @least_margin is some(least) and @look_up(name) is some((bounds, _)) {
      bounds.right - bounds.left + 2 * least <= width
    }
  }
}

// Says that one of them has just that room, and no more.
spec fn Distances.just_fits_margins(self, names: [Text], width: Int) -> Bool {
  @least_margin is some(least) and any name in names {
    @look_up(name) is some((bounds, _)) and bounds.right - bounds.left + 2 * least == width
  }
}

internal spec fn Distances.has_fixed(self, pair: Pair) -> Bool {
  @shapes.get(pair.first) is some(first)
    and @shapes.get(pair.second) is some(second)
    and @fixed.get((first.right, second.left)) is some(kept)
    and kept.distance == pair.distance
}

internal spec fn has_unique_names(shapes: [Shape]) -> Bool {
  every later in 0..shapes.size {
    every earlier in 0..later { shapes[earlier].name != shapes[later].name }
  }
}

spec fn is_used_twice(name: Str, shapes: [Shape]) -> Bool {
  any later in 0..shapes.size {
    shapes[later].name == name and any earlier in 0..later { shapes[earlier].name == name }
  }
}

// Says that both shapes are known and have no set width, that the distance keeps them clear, and
// that their facing faces haven't been given another.
spec fn Distances.can_fix(self, pair: Pair) -> Bool {
  first = @shapes.get(pair.first) else return false
  second = @shapes.get(pair.second) else return false
  not @has_set_width(first.right, second.left)
    and @is_clear(first.right, second.left, pair.distance)
    and if @fixed.get((first.right, second.left)) is some(earlier) {
      earlier.distance == pair.distance
    }
}

// Says that the problem is a true reason not to fix the pair.
spec fn Distances.refuses(self, pair: Pair, problem: SpacingError) -> Bool {
  match problem {
    :duplicate_name(_)
      | :listed_twice(_)
      | :outside_group(_)
      | :too_narrow(_, _)
      | :too_narrow_for_margin(_, _) => false
    :unknown_shape(name) => pair.names(name) and not @shapes.has(name)
    :has_set_width(refused) => refused == pair
      and @facing_positions(pair) is some((right, left))
      and @has_set_width(right, left)
    :too_close(refused, closest) =>
      refused == pair and pair.distance < closest <= @clearance and @is_closest(pair, closest)
    :conflict(earlier, later) => later == pair
      and earlier.distance != pair.distance
      and any _, kept in @fixed { kept == earlier }
  }
}

// Says that the distance keeps the pair's shapes clear, and that one unit less wouldn't.
spec fn Distances.is_closest(self, pair: Pair, distance: Int) -> Bool {
  first = @shapes.get(pair.first) else return false
  second = @shapes.get(pair.second) else return false
  @is_clear(first.right, second.left, distance)
    and not @is_clear(first.right, second.left, distance - 1)
}

// Says that every fixed distance is the caller's, and is kept for the faces of the shapes it names.
internal spec fn Distances.fixes_only(self, reference: Pair, options: Options) -> Bool {
  every positions, pair in @fixed {
    is_chosen(pair, reference, options) and @facing_positions(pair) == positions
  }
}

internal spec fn Distances.is_fixed(self, first: Str, second: Str) -> Bool {
  @shapes.get(first) is some(one)
    and @shapes.get(second) is some(other)
    and @fixed.has((one.right, other.left))
}

// The positions of a pair's facing faces.
internal spec fn Distances.facing_positions(self, pair: Pair) -> (Size, Size)? {
  ((try @shapes.get(pair.first)).right, (try @shapes.get(pair.second)).left)
}

internal spec fn Target.accepts(self, distance: Int, tolerance: Int) -> Bool {
  (distance - @distance).abs() <= (if @is_exact { 0 } else { tolerance })
    and distance >= (@closest else distance)
}
