# spacing
Spaces letters or icons by the apparent white between their outlines. You bring the shapes and one pair whose spacing looks right. You get a margin for each side of each shape, classes of similar edges, and corrections for the pairs that still need them.

Add it to a program with `stet add PATH_TO_THIS_FOLDER type/spacing`.

```stet
import type/spacing { Contour, Distances, Options, Pair, Shape, Table }

fn main() {
  a = Contour.polygon([(0.0, 0.0), (560.0, 0.0), (320.0, 640.0), (240.0, 640.0)])
  v = Contour.polygon([(0.0, 640.0), (560.0, 640.0), (320.0, 0.0), (240.0, 0.0)])
  h = ["#..#", "#..#", "####", "#..#", "#..#"]
  shapes = [
    Shape.from_outline("A", [a]),
    Shape.from_outline("V", [v]),
    Shape.from_mask("H", 4, 5, (column, row) => h[row][column] == '#', pixel_size: 128),
  ]

  reference = Pair { first: "H", second: "H", distance: 180 }
  distances = Distances.measure(shapes, reference, Options { clearance: 40 })
  table = Table.condense(distances, tolerance: 5)

  Console.print("{table.margins("H") else panic("H was measured")}")  // Margins { left: 90, right: 90 }
  Console.print("{table.correction("A", "V") else 0}")  // -57
  Console.print("{table.place(["H", "A", "V"])}")  // [90, 693, 1198]
}
```

demo/main.stet spaces nine capitals and prints their table. Build it with `stet build demo/main.stet -o tmp/demo`. Then `tmp/demo tmp/word.svg` also draws a word with equal gaps, and again spaced by eye.

## Using it
A *distance* runs from the right of one shape's bounds to the left of the next one's, and is negative if they overlap. Distances and margins are whole numbers in your own units, so draw large enough for that, or give a mask a `pixel_size`. A symmetric shape's left margin may be up to two units larger than its right, or with a set width, one unit smaller. y grows upward, and coordinates may be up to ten million from zero.

| Call | What it does |
|-|-|
| `Shape.from_outline(name, contours)` | Makes a shape from lines and quadratic or cubic curves. |
| `Shape.from_mask(name, width, height, is_ink, pixel_size, bottom)` | Makes one from pixels, however you store them. |
| `Group.with_reference(names, reference)`, `Group.with_width(names, width, blanks)` | Make a group, for the option `groups`. |
| `Distances.measure(shapes, reference, options)` | Samples the edges. Its `distance(first, second)` gives a pair's computed distance. |
| `Table.condense(distances, tolerance)` | Makes the table. A larger tolerance makes it shorter, and 1% of the font's size is a good start. |
| `table.margins(name)`, `correction(first, second)`, `distance(first, second)` | Look up a shape or a pair. A distance is the two facing margins plus the correction. |
| `table.place(names)` | Sets shapes in a row, each clear of all the earlier ones, and returns how far to move each. |
| `table.right_classes()`, `left_classes()`, `corrections()`, `exceptions()` | List the table as a font stores it. A correction is for two classes, and an exception replaces it for some of their shapes. |

| Option | Meaning | Default |
|-|-|-|
| `clearance` | The least white between two neighbors' ink, measured sideways, in one band or in two that adjoin. | Required |
| `fixed` | Pairs whose distance you set yourself. Each also holds for pairs with identical facing edges, from the same two groups in that order. | None |
| `step` | The height of each sampled band. | 1/64 of the main reference pair's height |
| `depth` | How much of a hollow counts as white. More brings open shapes closer. | 3/16 of the height of each group's reference pair |
| `groups` | Shapes that have a reference of their own, or a set width. | None |
| `least_margin` | Any smaller margin but a blank's is raised to this, so that no ink is cut off. It may lengthen the list of corrections. | None |

An outline or a mask with no ink is refused, so make a space as a blank (see Groups). Also refused is a fixed or reference distance that would break the clearance, or that contradicts another. The clearance needs the corrections, since the margins alone may let two shapes touch. Ink with a whole band or more between it, up and down, may tuck under, as a period does beneath a T.

Two edges are *identical* if they're sampled the same in every band, and their shapes' bounds have the same top and bottom. Edges of one group that are sampled the same are always in one class, even if they aren't identical, and no set width changes a class.

A font made from the table alone keeps only neighbors clear, so the bars of `T.T` may collide above the period. `place` keeps every two shapes clear. It sets each at the table's distance from the one before it or, if that isn't clear of all the earlier ones, at the nearest whole position further right that is. The rest of the row follows from there. This can widen even a fixed distance, and can make pairs with identical edges stand differently.

No stroke is too thin to be seen. But to allow for rounding errors in your coordinates, ink is only located to about a millionth of a unit. An edge that passes the line between two bands by less than that may count as stopping at it, and real ink may come up to 0.00001 inside the clearance. Where an edge is almost level as it crosses such a line, a rounding error can still change its sample, so give shapes that share an edge the same points, in either direction.

## Groups
One reference pair can't space a whole font. Here the capitals have their own, the figures stand in columns, and there's a space.

```stet
import type/spacing { Contour, Distances, Group, Options, Pair, Shape, Table }

fn box(name: Str, width: F64, height: F64) -> Shape {
  corners = [(0.0, 0.0), (width, 0.0), (width, height), (0.0, height)]
  Shape.from_outline(name, [Contour.polygon(corners)])
}

fn main() {
  shapes = [
    box("n", 400.0, 480.0),
    box("H", 500.0, 640.0),
    box("I", 80.0, 640.0),
    box("0", 440.0, 640.0),
    box("1", 81.0, 640.0),
  ]

  capitals = Group.with_reference(["H", "I"], Pair { first: "H", second: "H", distance: 160 })
  figures = Group.with_width(["0", "1"], 560)
  space = Group.with_width([], 250, blanks: ["space"])
  options = Options { clearance: 40, groups: [capitals, figures, space] }
  distances = Distances.measure(shapes, Pair { first: "n", second: "n", distance: 100 }, options)
  table = Table.condense(distances, tolerance: 5)

  Console.print("{table.distance("H", "I") else 0}")  // 160
  Console.print("{table.distance("H", "n") else 0}")  // 130
  Console.print("{table.place(["1", "0", "1"])}")  // [239, 620, 1359]
  Console.print("{table.place(["n", "space", "H"])}")  // [50, 500, 830]
}
```

The shapes that no group lists count as one more group, with the main reference. All groups share the same bands. Edges count as identical only within a group, and a class holds shapes of one group only.

**A group with a reference** gets the margins and distances that it would if it were measured alone in those bands. Its reference counts as a fixed distance. A pair from two such groups gets what equal white would give it with no groups, plus what the groups change in its two facing margins, or more if the clearance needs it. You may still fix such a pair.

**A group of set width** starts from the margins that each shape would have in no group. Each changes by half of what it takes to fill the width, and an odd difference is rounded down on the left. So a margin depends on the shape's width and on both its edges. Any pair with such a shape gets the sum of its facing margins, or as little more as the clearance needs. That's exact at any tolerance, so a larger tolerance doesn't shorten that part of the table. Two shapes of one such group never get more, so a row of them falls into cells.

**A blank** has no ink, and belongs to a group of set width. Its bounds are empty, at x = 0, and all of the width is its right margin, whatever the least margin. It's in the table, the classes and rows like any shape, and `place` keeps ink clear across it.

| `measure` fails with | If |
|-|-|
| `:too_narrow(group, least)` | The group at that position in `groups` needs more width, to keep the clearance between its shapes. `least` is the least width that would do. |
| `:too_narrow_for_margin(group, least)` | That group's widest shape doesn't fit between two least margins. `least` is the width at which it just does, and that's enough for the clearance too. |
| `:unknown_shape(name)` | A group lists a shape that you didn't pass. |
| `:listed_twice(name)` | A name is listed twice, in one group or two. |
| `:duplicate_name(name)` | A blank has a shape's name. |
| `:outside_group(pair)` | A reference, even the main one, has a shape from outside its group. |
| `:has_set_width(pair)` | A fixed pair has a blank or a shape of set width. |

## A least margin
Some displays draw each shape in its own box, from margin to margin, and cut off any ink outside it. With `Options { clearance: 40, least_margin: 0 }`, a margin that would be negative becomes 0, and the others stay as they are. The least margin may be up to ten million from zero, and a negative one allows a little overhang.

Raising comes last, and doesn't loosen your text. A pair that's fixed or spaced by white keeps its computed distance, and the corrections take up the difference, to within the tolerance. So a least margin may lengthen the list of corrections. A pair with a blank or a shape of set width gets the sum of its raised margins, or as little more as the clearance needs. A row starts at its first shape's raised margin.

A set width never grows, so that its rows still fall into cells. Instead, a shape slides within its cell: a margin that's too small becomes the least margin, and the other gives up as much. Its pairs use those margins. The width is refused only if it's less than the widest shape's bounds plus twice the least margin, or if two shapes, once slid, would break the clearance. A blank has no ink to cut off, so the least margin doesn't apply to it, and its width may be 0.

## How it judges white
Each edge is cut into horizontal bands, and each band records its outermost ink. Ink shades the white above and below it, which closes narrow openings like the mouth of a C. A hollow counts only as far as `depth`, though a channel that runs all the way between two shapes, as in AV, counts for up to twice that on each side. The white is averaged over the heights that both shapes reach, with most weight on those of the reference pair. So choose `nn` as the reference for text, and `HH` for capitals.

Two shapes share no height if the bounds of one end at or below where the other's begin. Their white is what each would enclose with a straight stem. So at any step, they're spaced by their margins before any is raised, give or take a unit, unless a fixed distance, a set width or the clearance decides.

Time grows with the square of the number of distinct edges, and memory with the number of shapes and the length of the table. Both also grow with the number of bands, so pass a `step` if some shapes are far taller than the reference pair. At a tolerance of 1%, the 94 ASCII characters of DejaVu Sans take under 10 ms to condense, and their 8,836 pairs need about 800 corrections and exceptions. All 5,857 of its characters that have ink take 10 s and 190 MB. A row's time grows in step with its length, at about a microsecond a shape.

## What's proved
The proofs start from each shape's bounds and sampled bands. They take as given the measure of white, and the margin that a reference gives an edge. They don't say that any of those matches the real ink, or that a call never panics. Below, "the table" means `table.distance` and `table.margins`. That the lists which a font stores agree with `table.distance` is only tested.

These hold for any shapes, groups and settings that `measure` accepts (src/proved.stet).
- No pair comes closer than the clearance, in one sampled band or in two that adjoin: in the computed distances or in `table.distance`. Nor do any two shapes in a row that `place` sets, however many stand between them.
- Shapes of one group with identical facing edges get identical distances, as computed and in the table. With a set width, their other edges and their widths have to match too.
- `table.distance` is within the tolerance of the computed distance for every pair.
- `place` leaves the table's distance between each two neighbors' bounds. Or else it leaves more, and one unit less would break the clearance with some earlier shape.
- The references and the fixed distances come out exactly, as computed and in the table.
- Any other pair from one group with a reference is computed to have that reference's white, to within half a unit, unless one of those distances spreads to it. Or else it has more, and one unit closer would break the clearance.
- The computed distance of a pair from two such groups is the one that would give it the main reference's white, plus what the groups change in its facing margins before any is raised. Here too, a fixed distance or the clearance comes first.
- The computed distance of two shapes that share no height, and have no set width, is within a unit of their facing margins before any is raised. Again, a fixed distance or the clearance comes first.
- A pair with a blank or a shape of set width gets the sum of its facing margins, as computed and in the table. Or else it's from two groups and has more, and one unit closer would break the clearance.
- A row from one group of set width falls into cells of exactly that width, with each shape at its left margin.
- Adding a group at the end of the list changes no margin of a shape outside it. Nor does it change the computed distance of two such shapes, if no fixed distance or reference reaches them before or after.
- No shape with ink has a margin in the table that's less than the least margin. Without a set width, each margin is what it would be with no least margin, or exactly the least margin if that's more. With a width that's accepted both ways, the other margin gives up as much.
- A blank's margins in the table are 0 and its width.
- A pair that's fixed or spaced by white has the same computed distance with a least margin as without. Its distance in the table may change, but stays within the tolerance of the computed one.

These are proved beside the code (src/groups.stet, src/cells.stet, src/classes.stet, src/distances.stet and src/tables.stet).
- Your `step` and `depth` are the ones used. The defaults come from the bounds of both reference shapes: the main pair for the step, and each group's own for its depth.
- With a set width, a shape's margins and bounds add up to it. Each margin changes by half of what that takes, rounded down on the left, unless the shape has slid, and then the margin that gained is just the least margin. A blank has empty bounds and no ink.
- A width that `measure` accepts has room for the clearance and the least margin. If it names the least margin in a refusal, one of the group's shapes with ink doesn't fit between two, and the width that it gives is that shape's plus twice the least margin. That it refuses a width for the clearance only when it must, and gives the least that would do, is only tested as a whole, though the arithmetic that finds the least width is proved.
- `measure` refuses a name only if it's used twice, listed twice or unknown. `place` refuses only an unknown name.
- `measure` refuses a reference or a fixed pair only if it's outside its group, has a set width, or has a distance that's less than the clearance or differs from another that you gave. That it refuses such a distance only if the ink would be too close, or the two pairs' facing edges match, is only tested.
- Each exception is for a pair that would be wrong without it, and gives that pair its exact distance. Listing the exceptions by name is only tested.
- Edges of one group that are sampled the same are put in one class. Listing the classes by name is only tested.

## What's only tested
- That the bounds and the bands miss no ink. They're compared with points along random curves, and tried on hairlines down to the thinnest that a float can describe.
- That `place` keeps the clearance between the real ink of every two shapes: pixel by pixel for random masks, and point by point for random outlines with curves, hairlines and coordinates that aren't whole (tests/ink.tests).
- That an edge is sampled the same if it's moved sideways, drawn backward or part of a wider shape.
- The measure of white and the margins. They're compared with a plain model (src/plain.tests), as is every distance and every row of random shapes made of rectangles.
- That a symmetric shape's margins differ by at most two units, with no groups.
- These, on random groups of shapes made of rectangles (tests/random_groups.tests):
  - A group with a reference gets exactly what it would get alone.
  - A fixed distance spreads to just the pairs with its groups and its edges, and adding a group anywhere in the list changes nothing outside it.
  - `measure` refuses a width only if it's too narrow for the clearance or the least margin, names the right one, and gives the least that it would accept.
  - A least margin changes no class.
  - A class holds one group only, and no correction or exception covers two shapes from one of set width.
- That the lists of classes, corrections and exceptions agree with `table.distance`.
- That `measure` accepts a distance which is less than the clearance if the ink stays clear, and otherwise gives the closest that would do. And that it accepts two different distances if their facing edges differ.
- That good outlines and masks are accepted and bad ones refused, and that the largest coordinates overflow nothing.
- That changing a set width changes no class, and that tops and bottoms which change no distance change no correction or exception (tests/classes.tests).
- That each edge is like the first of its class, and that no two firsts are alike, by the plain model.
- That a row's time grows only in step with its length, by setting rows of up to a million shapes.
- That tables are short, and that making one takes no memory for each pair (tests/memory.tests). The table isn't the shortest possible.

## What's checked as it runs
A setting outside its type's range, such as a negative clearance or width, panics. So would an overflow or a bad index, in place of giving a wrong answer.
