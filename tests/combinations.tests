// Cases in which several rules meet, and the words of the refusals.

import spacing { Distances, Exception, Group, Options, Shape, Table }
import /src/samples { polygon }
import ./small_font { box, font_of, gets, margins, pair, row, settings, shapes, tee }

fn named(name: Str) -> Shape {
  shapes().first_where(shape => shape.name == name) else panic("the small font has it")
}

fn mask() -> Shape { Shape.from_mask("m", 2, 6, (_, _) => true, pixel_size: 80) }

test "sliding lets a width be accepted that the clearance would refuse" {
  eff = polygon("F", [(0, 0), (80, 0), (80, 560), (440, 560), (440, 640), (0, 640)])
  options = Options { ..settings, groups: [Group.with_width(["7", "F"], 560, blanks: ["_"])] }
  expect font_of([named("7"), eff], options) fails :too_narrow(0, 562)

  slid = font_of([named("7"), eff], Options { ..options, least_margin: 40 })
  expect margins(slid, "7") == (40, 80) and margins(slid, "F") == (80, 40)
  expect margins(slid, "_") == (0, 560)
  expect gets(slid, "F 7", 80)
  expect row(slid, "F _ 7 F") == [80, 560, 1160, 1760]
}

test "a pair from two groups that shares no height keeps its margins from before they're raised" {
  drawn = [tee(96), box(".", 92, 92), named("H")]
  options = Options { ..settings, groups: [Group.with_reference(["H", "T"], pair("H H", 160))] }
  (before, after) =
    (font_of(drawn, options), font_of(drawn, Options { ..options, least_margin: 0 }))
  expect margins(before, "T") == (-15, -15) and margins(after, "T") == (0, 0)
  expect gets(each(before, after), each("T .", ". T"), 35)

  table = Table.condense(after, 0)
  expect table.correction("T", ".") == -15 and table.correction(".", "T") == -15
}

fn exceptions_after_t(distance_to_d: Int) -> List<Exception> {
  drawn = [tee(), box(".", 92, 92), box("b", 92, 103), box("c", 92, 107), box("d", 92, 109)]
  fixed = [pair("T b", 20), pair("T c", 20), pair("T d", distance_to_d)]
  Table.condense(font_of(drawn, Options { ..settings, fixed }), 0).exceptions()
}

test "twins share an exception only if all of them need it" {
  expect exceptions_after_t(20) == [Exception { first: ["T"], second: ["b", "c", "d"], amount: 2 }]
  expect exceptions_after_t(21) == [
    Exception { first: ["T"], second: ["b"], amount: 2 },
    Exception { first: ["T"], second: ["c"], amount: 2 },
    Exception { first: ["T"], second: ["d"], amount: 3 },
  ]
}

fn digits(groups: [Group]) -> Distances {
  font_of([named("0"), named("1")], Options { ..settings, groups })
}

test "of two groups that are too narrow, the first is refused" {
  (one, zero) = (Group.with_width(["1"], 100), Group.with_width(["0"], 400))
  expect digits([one, zero]) fails :too_narrow(0, 121)
  expect digits([zero, one]) fails :too_narrow(0, 480)
  expect digits([Group.with_width(["1"], 121), zero]) fails :too_narrow(1, 480)
}

test "a width is refused before a fixed pair is" {
  drawn = [named("0"), named("1")]
  options = Options { ..settings, fixed: [pair("n 1", 39)] }
  narrow = Options { ..options, groups: [Group.with_width(["0"], 400)] }
  expect font_of(drawn, narrow) fails :too_narrow(0, 480)

  wide = Options { ..options, groups: [Group.with_width(["0"], 480)] }
  expect font_of(drawn, wide) fails :too_close(pair("n 1", 39), 40)
}

test "a fixed distance spreads from a mask to an outline with the same edge" {
  distances = font_of([mask(), tee()], Options { ..settings, fixed: [pair("T m", 5)] })
  expect gets(distances, each("T m", "T n"), 5) and gets(distances, each("m T", "n T"), 15)
  expect gets(distances, "m n", 100)

  table = Table.condense(distances, 0)
  expect each(table.left_classes(), table.right_classes()) == [["n", "m"], ["T"]]
}

fn refusal(options: Options) -> Text {
  _ = font_of([mask()], options) catch e { return "{e}" }
  "accepted"
}

test "a refusal names the pairs that conflict, or the name that's at fault" {
  expect refusal(Options { ..settings, fixed: [pair("m n", 90)] })
    == `"n" and "n" at 100 have the same facing edges as "m" and "n" at 90`
  expect refusal(Options { ..settings, fixed: [pair("n Q", 90)] }) == `no shape is named "Q"`
  expect refusal(Options { ..settings, groups: [Group.with_width([], 250, blanks: ["n"])] })
    == `more than one shape is named "n"`
}

test "a shape's refusal says what's wrong with it" {
  var words = List<Text>()
  _ = Shape.from_mask("x", 2, 6, (_, _) => false) catch e { words.push("{e}") }
  _ = box("x", 10_000_001, 480) catch e { words.push("{e}") }
  expect words == [
    `"x" has no ink, so it has no edges to space`,
    `"x" has a coordinate that isn't within 10,000,000 of zero`,
  ]
}
