// Checks that each set width is enough for its group, and finds the least that would be.

import ./catalogs { Catalog }
import ./cells { fitted, slid }
import ./errors { SpacingError }
import ./faces { fills }
import ./frontier { Frontier }
import ./options { Group }
import ./profiles { Profile, keeps_clear }
import ./shapes { Bounds }
import ./standards { Margins }
import ./units { Coordinate, Length, Width }

// Refuses the first group of set width that needs more.
internal fn check_widths(catalog: Catalog, groups: [Group]) fails SpacingError {
  claim if succeeds { are_wide_enough(catalog, groups) }
  claim if fails problem {
    problem is :too_narrow(at, least) | :too_narrow_for_margin(at, least)
      and groups.get(at)?.rule is some(:width(width, _))
      and width < least
      and (problem is :too_narrow(_, _) or just_fits_margins(catalog, groups[at].names, least))
  }

  for at, group in groups {
    :width(width, _) = group.rule else continue
    for_margins = width_for_margins(catalog, group.names)
    occupants = occupants_of(catalog, group.names)
    least = least_width(occupants, max(width, for_margins else width), catalog.clearance)
    proof has_room_if_clear(catalog, group.names, occupants, width)
    if least == width { continue }
    if least == for_margins { fail :too_narrow_for_margin(at, least) }
    fail :too_narrow(at, least)
  }
}

// Returns the width of the widest shape between two least margins, if there's one of each.
fn width_for_margins(catalog: Catalog, names: [Text]) -> Int? {
  claim every width: Int {
    if width >= (result else width) { fits_margins(catalog, names, width) }
  }

  claim if result is some(width) { just_fits_margins(catalog, names, width) }

  least = try catalog.least_margin
  names
    .map(name => catalog.shapes[name].bounds.right - catalog.shapes[name].bounds.left + 2 * least)
    .max()
}

// A shape that's to be given a cell, with the margins that it would have in no group.
data Occupant {
  bounds: Bounds,
  margins: Margins,
  least_margin: Coordinate?,
  left: Profile,
  right: Profile,
}

fn occupants_of(catalog: Catalog, names: [Text]) -> List<Occupant> {
  claim stand_for(result, catalog, names)

  names.map(name => {
    entry = catalog.shapes[name]
    (left, right) = (catalog.left_faces.key_at(entry.left), catalog.right_faces.key_at(entry.right))
    Occupant {
      bounds: entry.bounds,
      margins: Margins { left: left.main_view.margin, right: right.main_view.margin },
      least_margin: catalog.least_margin,
      left: left.profile(),
      right: right.profile(),
    }
  })
}

// Returns the least width, from `from` on, at which any two of the shapes are clear side by side.
fn least_width(occupants: [Occupant], from: Width, clearance: Length) -> Width {
  claim result >= from and are_clear(occupants, result, clearance, 0)
  claim every width in from..result { not are_clear(occupants, width, clearance, 0) }

  missing = shortfall(occupants, from, clearance)
  if missing == 0 { return from }

  // Every two units of width add one to each margin, and so two to every pair. But an odd unit goes
  // to only one margin of each shape, and may miss a pair, so the first guess has one to spare.
  // A margin that's held at the least margin gains nothing, so even that may be far too little.
  var narrow = from, wide = from + missing + 1
  while shortfall(occupants, wide, clearance) > 0 {
    invariant from <= narrow < wide and not are_clear(occupants, narrow, clearance, 0)

    (narrow, wide) = (wide, wide + (wide - from))
  }

  while wide - narrow > 1 {
    // The least width is above `narrow`.
    invariant from <= narrow < wide and not are_clear(occupants, narrow, clearance, 0)

    // It's no more than `wide`.
    invariant are_clear(occupants, wide, clearance, 0)

    middle = narrow + (wide - narrow) / 2
    if shortfall(occupants, middle, clearance) > 0 { narrow = middle } else { wide = middle }
  }

  prove every width in from..wide { not are_clear(occupants, width, clearance, 0) } by {
    stay_clear(occupants, width, narrow, clearance)
  }

  wide
}

// Returns the most that any pair needs beyond its facing margins, or 0 if they're all clear. It
// tries each shape in the cell that starts at x = 0, after all of them in the cell that ends there.
fn shortfall(occupants: [Occupant], width: Width, clearance: Length) -> Int {
  claim result >= 0 and are_clear(occupants, width, clearance, result)
  claim (result == 0) == are_clear(occupants, width, clearance, 0)
  claim result == 0 or not are_clear(occupants, width, clearance, result - 1)

  var frontier = Frontier.new()
  for at, first in occupants {
    invariant every left: Profile {
      every x: Int {
        frontier.allows(left, x) == every done in occupants[..at] {
          keeps_clear(done.right, left, x + done.right_in(width), clearance)
        }
      }
    }

    frontier.add(first.right, -first.margins_in(width).right, clearance)
  }

  var most = 0
  for second in occupants {
    margin = second.margins_in(width).left
    most = max(most, frontier.first_clear(second.left, margin) - margin)
  }

  most
}

fn Occupant.margins_in(self, width: Int) -> Margins {
  claim result.left == @left_in(width) and result.right == @right_in(width)

  slid(fitted(@margins, @bounds, width), @least_margin)
}

// Says that each group of set width has room for the clearance and the least margin.
internal spec fn are_wide_enough(catalog: Catalog, groups: [Group]) -> Bool {
  every group in groups {
    if group.rule is :width(width, _) {
      has_room(catalog, group.names, width) and fits_margins(catalog, group.names, width)
    }
  }
}

// Says that any two of the named shapes that fill this width are clear at their facing margins.
internal spec fn has_room(catalog: Catalog, names: [Text], width: Int) -> Bool {
  every first in names {
    every second in names {
      if catalog.look_up(first) is some((one, (before, right)))
          and fills(one, before, right, width, catalog.least_margin)
          and catalog.look_up(second) is some((other, (left, after)))
          and fills(other, left, after, width, catalog.least_margin) {
        keeps_clear(right.profile(), left.profile(), right.margin + left.margin, catalog.clearance)
      }
    }
  }
}

// Says that at this width, each of the named shapes has room for the least margin on both sides.
internal spec fn fits_margins(catalog: Catalog, names: [Text], width: Int) -> Bool {
  every name in names {
    if catalog.least_margin is some(least) and catalog.look_up(name) is some((bounds, _)) {
      bounds.right - bounds.left + 2 * least <= width
    }
  }
}

// Says that one of them has just that room, and no more.
spec fn just_fits_margins(catalog: Catalog, names: [Text], width: Int) -> Bool {
  catalog.least_margin is some(least) and any name in names {
    catalog.look_up(name) is some((bounds, _)) and bounds.right - bounds.left + 2 * least == width
  }
}

// Says that each occupant has the bounds, the profiles and the main margins of the name at its
// place.
spec fn stand_for(occupants: [Occupant], catalog: Catalog, names: [Text]) -> Bool {
  occupants.size == names.size and every at in 0..names.size {
    occupant = occupants[at]
    catalog.look_up(names[at]) is some((bounds, (left, right)))
      and occupant.bounds == bounds
      and occupant.least_margin == catalog.least_margin
      and occupant.left == left.profile()
      and occupant.right == right.profile()
      and occupant.margins.left == left.main_view.margin
      and occupant.margins.right == right.main_view.margin
  }
}

// Says that in cells of this width, with `extra` between them, any two of the shapes are clear.
spec fn are_clear(occupants: [Occupant], width: Int, clearance: Int, extra: Int) -> Bool {
  every first in occupants {
    every second in occupants {
      keeps_clear(
        first.right,
        second.left,
        first.right_in(width) + extra + second.left_in(width),
        clearance,
      )
    }
  }
}

spec fn Occupant.left_in(self, width: Int) -> Int {
  room = width - (@bounds.right - @bounds.left)
  even = @margins.left + (room - @margins.left - @margins.right).floor_div(2)
  if @least_margin is some(least) { max(least, min(even, room - least)) } else { even }
}

spec fn Occupant.right_in(self, width: Int) -> Int {
  width - @left_in(width) - (@bounds.right - @bounds.left)
}

// A wider cell makes no margin smaller, so it brings no two shapes closer.
proof fn stay_clear(occupants: [Occupant], width: Int, wider: Int, clearance: Int) {
  require width <= wider

  claim if are_clear(occupants, width, clearance, 0) { are_clear(occupants, wider, clearance, 0) }
}

// A shape that fills a cell has just the margins that its occupant has there.
proof fn has_room_if_clear(catalog: Catalog, names: [Text], occupants: [Occupant], width: Int) {
  require stand_for(occupants, catalog, names)

  claim if are_clear(occupants, width, catalog.clearance, 0) { has_room(catalog, names, width) }
}
