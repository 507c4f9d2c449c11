// Why shapes can't be spaced as the caller asked.

import ./options { Pair }
import ./units { Width }

pub type SpacingError =
  // The name of two shapes, or of a shape and a blank.
  | duplicate_name(Text)
  | unknown_shape(Text)
  // A fixed pair or a reference, and the closest distance that the clearance allows it.
  | too_close(Pair, Int)
  // Two pairs that have identical facing edges, and were given different distances.
  | conflict(Pair, Pair)
  // A name that's in one group twice, or in two.
  | listed_twice(Text)
  // A reference with a shape from outside its group.
  | outside_group(Pair)
  // A fixed pair with a blank or a shape of set width.
  | has_set_width(Pair)
  // A position in `Options.groups`, and the least width that would do for that group.
  | too_narrow(Size, Width)
  // The same, where that width is just the widest shape's plus twice the least margin.
  | too_narrow_for_margin(Size, Width)

SpacingError is Shown {
  fn text(self) -> Text {
    match self {
      :duplicate_name(name) => "more than one shape is named \"{name}\""
      :unknown_shape(name) => "no shape is named \"{name}\""
      :too_close(pair, closest) =>
        "{pair} would break the clearance, which needs at least {closest}"
      :conflict(earlier, later) => "{earlier} have the same facing edges as {later}"
      :listed_twice(name) => "\"{name}\" is listed more than once in the groups"
      :outside_group(pair) => "the reference {pair} has a shape from outside its group"
      :has_set_width(pair) => "{pair} can't be fixed, since one of them has a set width"
      :too_narrow(group, least) =>
        "groups[{group}] would break the clearance, which needs a width of at least {least}"
      :too_narrow_for_margin(group, least) =>
        "groups[{group}] would break the least margin, which needs a width of at least {least}"
    }
  }
}
