// Checks the rules for groups on random shapes made of rectangles. What they should give is worked
// out from the plain model, and from tables that have no groups or no least margin.

import spacing { Coordinate, Distances, Group, Margins, Options, Pair, Table }
import /src/plain {
  Rectangle, moved, plain_closest, plain_eye, plain_heights, plain_is_clear, plain_white_between,
}
import /src/white { Eye }
import ./helpers {
  Block, Drawn, are_identical, facing, found, placed, plain_row, rectangles_of, shape_of, span,
}

// Each shape and blank is named by its number.
const shape_count = 8
const name_count = 10

type Index = Int where 0 <= it < shape_count
type Name = Int where 0 <= it < name_count
type Drawing = Int where 0 <= it < 4
type Step = Int where 8 <= it <= 60
type Gap = Int where 0 <= it <= 3
type Small = Int where 0 <= it <= 40

// The first three have a reference, and the last two a set width and a blank.
type Team = rest | capitals | greek | figures | icons

data Job {
  // There are fewer drawings than shapes, so that edges are identical within and across groups.
  drawings: [[Block; 3]; 4],
  shapes: [(Drawing, Team); shape_count],
  // If this is set, each drawing stands that far above the one before it, so they share no height.
  stacking: Gap?,
  // These shapes reach one unit further up or down, which seldom changes how they're sampled.
  taller: Index,
  deeper: Index,
  step: Step?,
  depth: u8?,
  clearance: Small,
  tolerance: u8,
  // For each team, how much more than the least to give its reference or its width.
  room: [Small; 5],
  fixed: (Index, Index, Small)?,
  least_margin: i8?,
}

fn Job.unraised(self) -> Job { Job { ..self, least_margin: none } }

fn Job.raised(self, margin: Int) -> Int {
  if @least_margin is some(least) and margin < least { least } else { margin }
}

fn Team.has_width(self) -> Bool { self is :figures | :icons }

fn Job.team(self, name: Int) -> Team {
  match name {
    0 => :rest
    8 => :figures
    9 => :icons
    else => @shapes[name].1
  }
}

fn Job.members(self, team: Team) -> List<Int> {
  List.filled_by(shape_count, name => name).filter(name => @team(name) == team)
}

Job is Drawn {
  fn ink(self, name: Int) -> List<Rectangle> {
    if name >= shape_count { return [] }
    (up, down) = (if name == @taller { 1 } else { 0 }, if name == @deeper { 1 } else { 0 })
    @drawn(@shapes[name].0)
      .map(each => Rectangle { ..each, bottom: each.bottom - down, top: each.top + up })
  }

  fn eye(self) -> Eye {
    (first, second) = @ends(:rest)
    plain_eye(@ink(first) + @ink(second), @step, @depth.map(depth => Int(depth)))
  }
}

fn Job.drawn(self, drawing: Int) -> List<Rectangle> {
  ink = rectangles_of(@drawings[drawing])
  if drawing == 0 { return ink }
  gap = @stacking else return ink
  lift = plain_heights(@drawn(drawing - 1)).1 + gap - plain_heights(ink).0
  ink.map(each => Rectangle { ..each, bottom: each.bottom + lift, top: each.top + lift })
}

// A reference is its team's first shape and its last.
fn Job.ends(self, team: Team) -> (Int, Int) {
  members = @members(team)
  (members[0], members[members.size - 1])
}

fn Job.closest(self, first: Int, second: Int) -> Int? {
  if max(first, second) >= shape_count { return none }
  (right, left) = facing(self, first, second)
  plain_closest(right, left, @clearance)
}

fn Job.pair(self, first: Int, second: Int, room: Int) -> Pair {
  Pair { first: "{first}", second: "{second}", distance: (@closest(first, second) else -90) + room }
}

fn Job.reference(self, team: Team) -> Pair {
  (first, second) = @ends(team)
  @pair(first, second, @room[Int(team)])
}

fn Job.measure(self, groups: [Group], fixed: [Pair] = []) -> Distances {
  depth = @depth.map(depth => Int(depth))
  least_margin = @least_margin.map(least => Coordinate(least))
  options = Options { clearance: @clearance, step: @step, depth, groups, fixed, least_margin }
  Distances.measure(
    List.filled_by(shape_count, name => shape_of(self, name)),
    @reference(:rest),
    options,
  )
}

fn Job.ungrouped(self) -> Table { Table.condense(@unraised().measure([]), 0) }

fn Job.cell_margins(self, ungrouped: Table, name: Int, width: Int) -> Margins {
  if name >= shape_count { return Margins { left: 0, right: width } }

  (before, (start, end)) = (found(ungrouped.margins("{name}")), span(self, name))
  difference = F64(width - before.left - (end - start) - before.right)
  left = before.left + found((difference / 2.0).floor().to_int())
  right = width - left - (end - start)
  if @raised(left) > left {
    return Margins { left: @raised(left), right: right - (@raised(left) - left) }
  }

  Margins { left: left - (@raised(right) - right), right: @raised(right) }
}

// Returns the widest shape's bounds plus twice the least margin, if there's one of each.
fn Job.width_for_margin(self, team: Team) -> Int? {
  widest = try @members(team).map(name => span(self, name).1 - span(self, name).0).max()
  widest + 2 * Int(try @least_margin)
}

// Tries every width from 0 up.
fn Job.least_width(self, team: Team) -> Int {
  (ungrouped, members, step) = (@ungrouped(), @members(team), @eye().step)
  for_margin = @width_for_margin(team)
  var width = 0
  loop {
    cells = members.map(name => {
      moved(@ink(name), @cell_margins(ungrouped, name, width).left - span(self, name).0)
    })

    if width >= (for_margin else 0)
        and cells.all(a => cells.all(b => plain_is_clear(a, moved(b, width), step, @clearance))) {
      return width
    }

    width += 1
  }
}

fn Job.width(self, team: Team) -> Int { @least_width(team) + @room[Int(team)] }

fn Job.cells(self, team: Team, width: Int) -> Group {
  blank = if team == :figures { "8" } else { "9" }
  Group.with_width(@members(team).map(name => "{name}"), width, blanks: [blank])
}

fn Job.groups(self, without: Team = :rest) -> List<Group> {
  Team.all.filter_map(team => {
    if team == :rest or team == without { return none }
    if team.has_width() { return @cells(team, @width(team)) }
    names = @members(team).map(name => "{name}")
    if names.is_empty() { none } else { Group.with_reference(names, @reference(team)) }
  })
}

fn Job.unraised_table(self) -> Table {
  Table.condense(@unraised().measure(@unraised().groups()), 0)
}

test "a group with a reference is spaced as if it were alone, in the shared bands" (job: Job) {
  together = job.measure(job.groups())
  table = Table.condense(together, job.tolerance)
  for team in [Team.rest, :capitals, :greek] {
    members = job.members(team)
    if members.is_empty() { continue }
    depth = job.depth.map(depth => Int(depth))
    least_margin = job.least_margin.map(least => Coordinate(least))
    options = Options { clearance: job.clearance, step: job.eye().step, depth, least_margin }
    alone =
      Distances.measure(members.map(name => shape_of(job, name)), job.reference(team), options)
    alone_table = Table.condense(alone, job.tolerance)
    for first in members {
      expect table.margins("{first}") == alone_table.margins("{first}")
      for second in members {
        expect together.distance("{first}", "{second}") == alone.distance("{first}", "{second}")
      }
    }

    expect alone_table.left_classes().all(class => table.left_classes().has(class))
    expect alone_table.right_classes().all(class => table.right_classes().has(class))
  }
}

test "a pair from two groups with references matches a plain model" (job: Job) {
  distances = job.measure(job.groups())
  (grouped, ungrouped) = (job.unraised_table(), job.ungrouped())
  white = List.filled_by(shape_count, first => List.filled_by(shape_count, second => {
    plain_white_between(job.eye(), job.ink(first), job.ink(second))
  }))

  standard = F64(job.reference(:rest).distance) + white[job.ends(:rest).0][job.ends(:rest).1]
  for first in 0..shape_count {
    for second in 0..shape_count {
      (one, other) = (job.team(first), job.team(second))
      if one == other or one.has_width() or other.has_width() { continue }
      shift = found(grouped.margins("{first}")).right
        - found(ungrouped.margins("{first}")).right
        + found(grouped.margins("{second}")).left
        - found(ungrouped.margins("{second}")).left
      even = standard - white[first][second] + F64(shift)
      closest = job.closest(first, second).map(closest => F64(closest)) else even

      // A distance is whole, and each white is up to two means that are rounded down to sixteenths.
      given = F64(found(distances.distance("{first}", "{second}")))
      expect given.is_near(max(even, closest), 0.5 + 2.0 / 16.0)
    }
  }
}

test "shapes that share no height get their margins before any is raised, or what's clear" (
  job: Job,
) {
  (distances, table) = (job.measure(job.groups()), job.unraised_table())
  for first in 0..shape_count {
    for second in 0..shape_count {
      if job.team(first).has_width() or job.team(second).has_width() { continue }
      (one, other) = (plain_heights(job.ink(first)), plain_heights(job.ink(second)))
      if one.1 > other.0 and other.1 > one.0 { continue }
      sum = found(table.margins("{first}")).right + found(table.margins("{second}")).left
      given = found(distances.distance("{first}", "{second}"))
      expect (given - sum).abs() <= 1 or (given > sum and given == job.closest(first, second))
    }
  }
}

test "a fixed distance spreads to just the pairs with its groups and its edges" (job: Job) {
  (a, b, room) = job.fixed else return
  (groups, fixed) = (job.groups(), job.pair(a, b, room))
  has_width = job.team(a).has_width() or job.team(b).has_width()
  is_conflict = not has_width
    and job.team(a) == job.team(b)
    and are_identical(job, (a, b), job.ends(job.team(a)))
    and fixed.distance != job.reference(job.team(a)).distance
  after = job.measure(groups, [fixed]) catch e {
    expect if has_width {
      e is :has_set_width(pair) and pair == fixed
    } else {
      is_conflict and e is :conflict(_, _)
    }

    return
  }

  expect not has_width and not is_conflict
  (before, table) = (job.measure(groups), Table.condense(after, job.tolerance))
  for first in 0..name_count {
    for second in 0..name_count {
      given = after.distance("{first}", "{second}")
      if (job.team(first), job.team(second)) == (job.team(a), job.team(b))
          and are_identical(job, (first, second), (a, b)) {
        expect given == fixed.distance and table.distance("{first}", "{second}") == fixed.distance
      } else {
        expect given == before.distance("{first}", "{second}")
      }
    }
  }
}

test "a width is refused just if it would break the clearance or the least margin" (
  job: Job,
  any_width: u8,
) {
  least = job.least_width(:figures)
  for width in [Int(any_width), max(least - 2, 0), max(least - 1, 0), least, least + 1] {
    if width < least and job.width_for_margin(:figures) == least {
      expect job.measure([job.cells(:figures, width)]) fails :too_narrow_for_margin(0, least)
    } else if width < least {
      expect job.measure([job.cells(:figures, width)]) fails :too_narrow(0, least)
    } else {
      expect job.measure([job.cells(:figures, width)]) succeeds
    }
  }
}

test "a set width gives its margins, and every pair their sum or what's clear" (job: Job) {
  distances = job.measure(job.groups())
  (table, ungrouped) = (Table.condense(distances, job.tolerance), job.ungrouped())
  widths = Team.all.map(team => if team.has_width() { job.width(team) } else { 0 })
  for first in 0..name_count {
    (team, margins) = (job.team(first), found(table.margins("{first}")))
    if team.has_width() {
      expect margins == job.cell_margins(ungrouped, first, widths[Int(team)])
    }

    for second in 0..name_count {
      if not team.has_width() and not job.team(second).has_width() { continue }
      sum = margins.right + found(table.margins("{second}")).left
      expected = max(sum, job.closest(first, second) else sum)
      expect distances.distance("{first}", "{second}") == expected
      expect table.distance("{first}", "{second}") == expected
    }
  }
}

test "the lists keep groups apart, and cover no pair from one of set width" (job: Job) {
  distances = job.measure(job.groups())
  table = Table.condense(distances, job.tolerance)
  (firsts, seconds) = (table.right_classes(), table.left_classes())
  for class in firsts + seconds {
    expect Set.of(class.map(name => job.team(found(name.to_int())))).size == 1
  }

  for first in 0..name_count {
    (a, team) = ("{first}", job.team(first))
    expect firsts.count(class => class.has(a)) == 1 and seconds.count(class => class.has(a)) == 1
    for second in 0..name_count {
      b = "{second}"
      exception = table.exceptions().filter(each => each.first.has(a) and each.second.has(b))
      correction = table.corrections()
        .filter(each => firsts[each.first_class].has(a) and seconds[each.second_class].has(b))
      if team.has_width() and job.team(second) == team {
        expect exception.is_empty() and correction.is_empty()
      }

      amount = exception.first()?.amount else (correction.first()?.amount else 0)
      listed = found(table.margins(a)).right + amount + found(table.margins(b)).left
      expect table.distance(a, b) == listed
      expect (listed - found(distances.distance(a, b))).abs() <= job.tolerance
      expect listed >= (job.closest(first, second) else listed)
    }
  }
}

test "a row from one group of set width falls into cells" (job: Job, choices: [Index; 12]) {
  (table, width) = (Table.condense(job.measure(job.groups()), job.tolerance), job.width(:figures))
  names = job.members(:figures) + [8]
  row = choices.map(choice => names[choice % names.size])
  for at, offset in placed(table, row) {
    expect offset + span(job, row[at]).0 == at * width + found(table.margins("{row[at]}")).left
  }
}

test "every row of shapes and blanks matches a plain model" (job: Job, choices: [Name; 8]) {
  table = Table.condense(job.measure(job.groups()), job.tolerance)
  row = choices.map(name => Int(name))
  expect placed(table, row) == plain_row(job, table, row, job.clearance)
}

test "adding a group changes nothing among the shapes outside it" (job: Job, added: Team) {
  (before, after) = (job.measure(job.groups(without: added)), job.measure(job.groups()))
  (one, other) = (Table.condense(before, job.tolerance), Table.condense(after, job.tolerance))
  outside = List.filled_by(name_count, name => name).filter(name => job.team(name) != added)
  for first in outside {
    expect one.margins("{first}") == other.margins("{first}")
    for second in outside {
      expect before.distance("{first}", "{second}") == after.distance("{first}", "{second}")
    }
  }
}

test "a least margin raises the smaller margins, and keeps each fixed or white distance" (
  job: Job,
) {
  // Sliding may call for more width or less, so this takes the wider of each group.
  unraised = job.unraised().groups()
  var groups = job.groups()
  for at, group in unraised {
    if group.rule is :width(width, _) and groups[at].rule is :width(slid, _) and width > slid {
      groups[at] = group
    }
  }

  fixed: List<Pair> = if job.fixed is some((a, b, room)) { [job.pair(a, b, room)] } else { [] }
  before = job.unraised().measure(groups, fixed) catch e {
    expect e is :has_set_width(_) | :conflict(_, _)
    expect job.measure(groups, fixed) fails :has_set_width(_) | :conflict(_, _)
    return
  }

  after = job.measure(groups, fixed)
  (one, other) = (Table.condense(before, job.tolerance), Table.condense(after, job.tolerance))
  expect one.left_classes() == other.left_classes() and one.right_classes() == other.right_classes()
  for first in 0..shape_count {
    Margins { left, right } = found(one.margins("{first}"))
    (more_left, more_right) = (job.raised(left) - left, job.raised(right) - right)
    expect other.margins("{first}")
      == if job.team(first).has_width() {
        Margins { left: left + more_left - more_right, right: right + more_right - more_left }
      } else {
        Margins { left: left + more_left, right: right + more_right }
      }

    for second in 0..shape_count {
      if job.team(first).has_width() or job.team(second).has_width() { continue }
      expect before.distance("{first}", "{second}") == after.distance("{first}", "{second}")
    }
  }
}
