// The shapes and blanks by name, and their faces.
//
// Identical faces are stored once, and a face is known by its position. So shapes that turn
// identical faces to each other can't be spaced differently.

import ./errors { SpacingError }
import ./faces { Face, blank_faces }
import ./groups { Grouping, has_shape, is_grouping_fault, is_membership_of }
import ./options { Group, Options, Pair }
import ./profiles { closest_distance, keeps_clear }
import ./shapes { Bounds, Shape }
import ./units { Coordinate, Length }

// A blank's bounds.
const no_bounds = Bounds { left: 0, right: 0, bottom: 0, top: 0 }

// A shape's bounds, and its faces as positions in `left_faces` and `right_faces`.
internal data Entry { bounds: Bounds, left: Size, right: Size }

internal type Catalog {
  internal readonly grouping: Grouping,
  internal readonly clearance: Length,
  internal readonly least_margin: Coordinate?,
  internal readonly shapes: Map<Text, Entry>,
  internal readonly left_faces: Set<Face>,
  internal readonly right_faces: Set<Face>,
}
  claim every _, entry in @shapes {
    entry.left < @left_faces.size and entry.right < @right_faces.size
  }

// Measures each reference pair and each shape, and then adds the blanks.
internal fn Catalog.new(shapes: [Shape], reference: Pair, options: Options) -> Catalog
    fails SpacingError {
  claim if succeeds {
    result.has_measured(shapes, reference, options) and has_unique_names(shapes)
  }

  claim if succeeds {
    result.has_blanks(options.groups) and result.has_set_widths_apart_from(shapes)
  }

  // Only a group of set width gives a face one.
  claim if succeeds {
    every name: Text {
      if result.look_up(name) is some((_, (left, right)))
          and (left.has_set_width() or right.has_set_width()) {
        result.grouping.width_of(result.grouping.members.get(name)) is not none
      }
    }
  }

  claim if fails problem {
    is_grouping_fault(problem, shapes, reference, options.groups)
      or (problem is :duplicate_name(name) and is_used_twice(name, shapes))
  }

  var catalog = Catalog.sample(shapes, reference, options)
  catalog.add_blanks(options.groups)
  catalog
}

internal fn Catalog.has_set_width(self, right: Size, left: Size) -> Bool {
  @right_faces.key_at(right).has_set_width() or @left_faces.key_at(left).has_set_width()
}

// Returns the least distance that the clearance allows a right face and then a left one, if any.
internal fn Catalog.closest(self, right: Size, left: Size) -> Int? {
  closest_distance(
    @right_faces.key_at(right).profile(),
    @left_faces.key_at(left).profile(),
    @clearance,
  )
}

fn Catalog.sample(shapes: [Shape], reference: Pair, options: Options) -> Catalog
    fails SpacingError {
  claim if succeeds { result.has_measured(shapes, reference, options) }
  claim if succeeds { has_unique_names(shapes) }
  claim if succeeds {
    every name, _ in result.shapes { has_shape(shapes, name) }
  }

  claim if fails problem {
    is_grouping_fault(problem, shapes, reference, options.groups)
      or (problem is :duplicate_name(name) and is_used_twice(name, shapes))
  }

  var catalog = Catalog {
    grouping: Grouping.new(shapes, reference, options),
    clearance: options.clearance,
    least_margin: options.least_margin,
    shapes: Map(),
    left_faces: Set(),
    right_faces: Set(),
  }

  for at, shape in shapes {
    invariant every name, _ in catalog.shapes {
      any i in 0..at { shapes[i].name == name }
    }

    invariant every done in shapes[..at] { catalog.has_sampled(done) }

    if catalog.shapes.has(shape.name) { fail :duplicate_name(shape.name) }
    catalog.store(shape.name, shape.bounds, catalog.grouping.faces(shape, options.least_margin))
  }

  catalog
}

fn Catalog.add_blanks(edit self, groups: [Group]) {
  proved require is_membership_of(@grouping.members, groups)

  claim @has_blanks(groups)
  claim every name: Text {
    @look_up(name) == (old self).look_up(name) or any group in groups { group.blanks().has(name) }
  }

  for at, group in groups {
    invariant @has_blanks(groups[..at])
    invariant every name: Text {
      @look_up(name) == (old self).look_up(name) or any done in groups { done.blanks().has(name) }
    }

    :width(width, blanks) = group.rule else continue
    faces = blank_faces(@grouping.main, at, width)
    for i, name in blanks {
      invariant @has_blanks(groups[..at])
      invariant every other: Text {
        @look_up(other) == (old self).look_up(other)
          or any done in groups { done.blanks().has(other) }
      }

      invariant every done in blanks[..i] { @has_blank(done, at, width) }

      @store(name, no_bounds, faces)
    }
  }
}

fn Catalog.store(edit self, name: Str, bounds: Bounds, faces: (Face, Face)) {
  claim @look_up(name) == (bounds, faces)
  claim every other: Text {
    other == name or @look_up(other) == (old self).look_up(other)
  }

  @shapes[name] = Entry {
    bounds,
    left: intern(edit @left_faces, faces.0),
    right: intern(edit @right_faces, faces.1),
  }
}

// Returns the face's position, adding it if it's new.
fn intern(edit faces: Set<Face>, face: Face) -> Size {
  faces.add(face)
  faces.position(face) else panic("it was just added")
}

internal spec fn Catalog.is_clear(self, right: Size, left: Size, distance: Int) -> Bool {
  keeps_clear(
    @right_faces.key_at(right).profile(),
    @left_faces.key_at(left).profile(),
    distance,
    @clearance,
  )
}

// The bounds that a name leads to, and its left face and its right one.
internal spec fn Catalog.look_up(self, name: Str) -> (Bounds, (Face, Face))? {
  entry = try @shapes.get(name)
  (entry.bounds, (@left_faces.key_at(entry.left), @right_faces.key_at(entry.right)))
}

// The positions of a pair's facing faces.
internal spec fn Catalog.facing_positions(self, pair: Pair) -> (Size, Size)? {
  ((try @shapes.get(pair.first)).right, (try @shapes.get(pair.second)).left)
}

// Says that the shape's name leads to its bounds, and to the faces that its group gives it.
internal spec fn Catalog.has_sampled(self, shape: Shape) -> Bool {
  @look_up(shape.name) is some((bounds, (left, right)))
    and bounds == shape.bounds
    and @grouping.are_faces_of(shape, @least_margin, left, right)
}

internal spec fn Catalog.has_measured(
  self,
  shapes: [Shape],
  reference: Pair,
  options: Options,
) -> Bool {
  @clearance == options.clearance
    and @least_margin == options.least_margin
    and @grouping.follows(shapes, reference, options)
    and every shape in shapes { @has_sampled(shape) }
}

internal spec fn Catalog.has_blanks(self, groups: [Group]) -> Bool {
  every at in 0..groups.size {
    if groups[at].rule is :width(width, blanks) {
      every name in blanks { @has_blank(name, at, width) }
    }
  }
}

// Says that the name leads to empty bounds and no ink, with all the width on its right.
internal spec fn Catalog.has_blank(self, name: Str, group: Size, width: Int) -> Bool {
  @look_up(name) is some((bounds, (left, right)))
    and bounds == no_bounds
    and left.margin == 0
    and right.margin == width
    and every face in [left, right] {
      face.group() == group and face.has_set_width() and face.profile().insets.is_empty()
    }
}

// Says that any name but those of the shapes has a set width, as a blank does.
internal spec fn Catalog.has_set_widths_apart_from(self, shapes: [Shape]) -> Bool {
  every name: Text {
    if @look_up(name) is some((_, (left, right))) {
      has_shape(shapes, name) or (left.has_set_width() and right.has_set_width())
    }
  }
}

internal spec fn has_unique_names(shapes: [Shape]) -> Bool {
  every later in 0..shapes.size {
    every earlier in 0..later { shapes[earlier].name != shapes[later].name }
  }
}

internal spec fn is_used_twice(name: Str, shapes: [Shape]) -> Bool {
  any later in 0..shapes.size {
    shapes[later].name == name and any earlier in 0..later { shapes[earlier].name == name }
  }
}
