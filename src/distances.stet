// The distance that each pair of shapes should have.
//
// A distance belongs to a pair of faces and not to a pair of shapes.

import ./catalogs { Catalog, has_unique_names, is_used_twice }
import ./errors { SpacingError }
import ./faces { wanted_distance }
import ./fixing { FixedPairs, are_allowed, fix_all, has_fixed }
import ./groups { has_shape, is_grouping_fault }
import ./options { Options, Pair, chosen_pairs, is_chosen }
import ./profiles { closest_distance }
import ./shapes { Shape }
import ./widths { are_wide_enough, check_widths }

pub type Distances { internal readonly catalog: Catalog, internal readonly fixed: FixedPairs }
  claim are_allowed(@catalog, @fixed)

// Samples the shapes, and takes the white that each reference pair encloses as its standard.
pub fn Distances.measure(shapes: [Shape], reference: Pair, options: Options) -> Distances
    fails SpacingError {
  claim if succeeds { result.catalog.has_measured(shapes, reference, options) }
  claim if succeeds {
    result.catalog.has_blanks(options.groups) and result.catalog.has_set_widths_apart_from(shapes)
  }

  claim if succeeds { are_wide_enough(result.catalog, options.groups) }

  // The references and the fixed pairs are kept, and nothing else is fixed.
  claim if succeeds {
    every pair: Pair {
      if is_chosen(pair, reference, options) { has_fixed(result.catalog, result.fixed, pair) }
    }
  }

  claim if succeeds { result.fixes_only(reference, options) }

  // A name that's used twice is never accepted, and each refusal has its cause. For a width that
  // breaks the clearance, the cause is claimed by `least_width` in widths.stet.
  claim if succeeds { has_unique_names(shapes) }
  claim if fails problem {
    is_grouping_fault(problem, shapes, reference, options.groups) or match problem {
      :duplicate_name(name) => is_used_twice(name, shapes)
      :unknown_shape(name) => not has_shape(shapes, name)
        and (every group in options.groups { not group.lists(name) })
        and any pair in options.fixed { pair.names(name) }
      :too_close(pair, closest) =>
        is_chosen(pair, reference, options) and pair.distance < closest <= options.clearance
      :conflict(earlier, later) => is_chosen(earlier, reference, options)
        and is_chosen(later, reference, options)
        and earlier.distance != later.distance
      :has_set_width(pair) => options.fixed.has(pair) and any group in options.groups {
        group.rule is :width(_, _) and (group.lists(pair.first) or group.lists(pair.second))
      }
      :too_narrow(at, least) =>
        options.groups.get(at)?.rule is some(:width(width, _)) and width < least
      :too_narrow_for_margin(at, least) => options.least_margin is some(margin)
        and options.groups.get(at)?.rule is some(:width(width, _))
        and width < least
        and any shape in shapes {
          options.groups[at].names.has(shape.name)
            and least == shape.bounds.right - shape.bounds.left + 2 * margin
        }
      :listed_twice(_) | :outside_group(_) => false
    }
  }

  catalog = Catalog(shapes, reference, options)
  check_widths(catalog, options.groups)
  Distances { fixed: fix_all(catalog, chosen_pairs(reference, options)), catalog }
}

// Returns the distance for a pair, or none if either name is unknown.
pub fn Distances.distance(self, first: Str, second: Str) -> Int? {
  claim (result is not none) == (@catalog.shapes.has(first) and @catalog.shapes.has(second))
  claim if result is some(distance) {
    distance == @target(@catalog.shapes[first].right, @catalog.shapes[second].left).distance
  }

  @target((try @catalog.shapes.get(first)).right, (try @catalog.shapes.get(second)).left).distance
}

// The distance for a right face and then a left one, and what keeps a table from giving another.
internal data Target { distance: Int, closest: Int?, is_exact: Bool }

internal fn Distances.target(self, right: Size, left: Size) -> Target {
  claim result.distance >= (result.closest else result.distance)
  claim every distance: Int {
    if distance >= (result.closest else distance) { @catalog.is_clear(right, left, distance) }
  }

  claim if @fixed.get((right, left)) is some(pair) {
    result.is_exact and result.distance == pair.distance
  }

  claim if @catalog.has_set_width(right, left) { result.is_exact }

  // Any other pair has the distance that its faces want, or more if it can't come closer.
  claim if not @fixed.has((right, left)) {
    wanted = wanted_distance(@catalog.right_faces.key_at(right), @catalog.left_faces.key_at(left))
    result.distance == wanted
      or (result.distance > wanted and not @catalog.is_clear(right, left, result.distance - 1))
  }

  (first, second) = (@catalog.right_faces.key_at(right), @catalog.left_faces.key_at(left))
  closest = closest_distance(first.profile(), second.profile(), @catalog.clearance)
  has_set_width = first.has_set_width() or second.has_set_width()

  // A pair with a set width is never fixed.
  if not has_set_width and @fixed.get((right, left)) is some(pair) {
    return Target { distance: pair.distance, closest, is_exact: true }
  }

  wanted = wanted_distance(first, second)
  Target { distance: max(wanted, closest else wanted), closest, is_exact: has_set_width }
}

// Says that if a pair has a set width, and is clear at its facing margins, then that's its
// distance.
internal spec fn Distances.keeps_cells(self, right: Size, left: Size, distance: Int) -> Bool {
  (first, second) = (@catalog.right_faces.key_at(right), @catalog.left_faces.key_at(left))
  margins = first.margin + second.margin
  if (first.has_set_width() or second.has_set_width()) and @catalog.is_clear(right, left, margins) {
    distance == margins
  }
}

// Says that every fixed distance is the caller's, and is kept for the faces of the shapes it names.
internal spec fn Distances.fixes_only(self, reference: Pair, options: Options) -> Bool {
  every positions, pair in @fixed {
    is_chosen(pair, reference, options) and @catalog.facing_positions(pair) == positions
  }
}

internal spec fn Distances.is_fixed(self, first: Str, second: Str) -> Bool {
  @catalog.shapes.get(first) is some(one)
    and @catalog.shapes.get(second) is some(other)
    and @fixed.has((one.right, other.left))
}

internal spec fn Target.accepts(self, distance: Int, tolerance: Int) -> Bool {
  (distance - @distance).abs() <= (if @is_exact { 0 } else { tolerance })
    and distance >= (@closest else distance)
}
