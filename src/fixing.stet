// The distances that the caller sets: the references and the fixed pairs.

import ./catalogs { Catalog }
import ./errors { SpacingError }
import ./options { Pair }

// Each pair is kept by the positions of its first shape's right face and its second shape's left
// one. So it spreads to every other pair with those faces.
internal type FixedPairs = Map<(Size, Size), Pair>

internal fn fix_all(catalog: Catalog, pairs: [Pair]) -> FixedPairs fails SpacingError {
  claim if succeeds {
    are_allowed(catalog, result) and every pair in pairs { has_fixed(catalog, result, pair) }
  }

  claim if succeeds {
    every positions, pair in result {
      pairs.has(pair) and catalog.facing_positions(pair) == positions
    }
  }

  claim if fails problem {
    any pair in pairs { refuses(catalog, pairs, pair, problem) }
  }

  var fixed = FixedPairs()
  for at, pair in pairs {
    invariant are_allowed(catalog, fixed)
    invariant every done in pairs[..at] { has_fixed(catalog, fixed, done) }
    invariant every positions, kept in fixed {
      pairs.has(kept) and catalog.facing_positions(kept) == positions
    }

    fix(catalog, edit fixed, pair)
  }

  fixed
}

fn fix(catalog: Catalog, edit fixed: FixedPairs, pair: Pair) fails SpacingError {
  claim succeeds == can_fix(catalog, old fixed, pair)
  claim if fails problem { refuses(catalog, fixed.values(), pair, problem) }

  right = (catalog.shapes.get(pair.first) else fail :unknown_shape(pair.first)).right
  left = (catalog.shapes.get(pair.second) else fail :unknown_shape(pair.second)).left
  if catalog.has_set_width(right, left) { fail :has_set_width(pair) }
  if catalog.closest(right, left) is some(closest) and pair.distance < closest {
    fail :too_close(pair, closest)
  }

  if fixed.get((right, left)) is some(earlier) and earlier.distance != pair.distance {
    fail :conflict(earlier, pair)
  }

  fixed[(right, left)] = pair
}

// Says that no fixed pair has a set width or breaks the clearance.
internal spec fn are_allowed(catalog: Catalog, fixed: FixedPairs) -> Bool {
  every positions, pair in fixed {
    positions.0 < catalog.right_faces.size
      and positions.1 < catalog.left_faces.size
      and not catalog.has_set_width(positions.0, positions.1)
      and catalog.is_clear(positions.0, positions.1, pair.distance)
  }
}

// Says that the pair's facing faces are fixed at its distance.
internal spec fn has_fixed(catalog: Catalog, fixed: FixedPairs, pair: Pair) -> Bool {
  catalog.shapes.get(pair.first) is some(first)
    and catalog.shapes.get(pair.second) is some(second)
    and fixed.get((first.right, second.left)) is some(kept)
    and kept.distance == pair.distance
}

// Says that both shapes are known and have no set width, that the distance keeps them clear, and
// that their facing faces haven't been given another.
spec fn can_fix(catalog: Catalog, fixed: FixedPairs, pair: Pair) -> Bool {
  first = catalog.shapes.get(pair.first) else return false
  second = catalog.shapes.get(pair.second) else return false
  not catalog.has_set_width(first.right, second.left)
    and catalog.is_clear(first.right, second.left, pair.distance)
    and if fixed.get((first.right, second.left)) is some(earlier) {
      earlier.distance == pair.distance
    }
}

// Says that the problem is a true reason not to fix the pair along with the others.
spec fn refuses(catalog: Catalog, others: [Pair], pair: Pair, problem: SpacingError) -> Bool {
  match problem {
    :duplicate_name(_)
      | :listed_twice(_)
      | :outside_group(_)
      | :too_narrow(_, _)
      | :too_narrow_for_margin(_, _) => false
    :unknown_shape(name) => pair.names(name) and not catalog.shapes.has(name)
    :has_set_width(refused) => refused == pair
      and catalog.facing_positions(pair) is some((right, left))
      and catalog.has_set_width(right, left)
    :too_close(refused, closest) => refused == pair
      and pair.distance < closest <= catalog.clearance
      and is_closest(catalog, pair, closest)
    :conflict(earlier, later) =>
      later == pair and earlier.distance != pair.distance and others.has(earlier)
  }
}

// Says that the distance keeps the pair's shapes clear, and that one unit less wouldn't.
spec fn is_closest(catalog: Catalog, pair: Pair, distance: Int) -> Bool {
  first = catalog.shapes.get(pair.first) else return false
  second = catalog.shapes.get(pair.second) else return false
  catalog.is_clear(first.right, second.left, distance)
    and not catalog.is_clear(first.right, second.left, distance - 1)
}
