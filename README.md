# spacing
This package spaces letters or icons so that they look evenly set. Equal gaps don't do that, since `AV` then looks loose and `HH` cramped. You bring the shapes and one pair whose spacing looks right, which is called the *reference*. The package gives every other pair as much apparent white, and condenses the result into the kind of table that a font stores.

## Space some shapes and set a row
Add the package to a program with `stet add PATH_TO_THIS_FOLDER type/spacing`. This example prints what its comments show.

```stet
import type/spacing { Contour, Distances, Options, Pair, Shape, Table }

fn main() {
  a = Contour.polygon([(0.0, 0.0), (560.0, 0.0), (320.0, 640.0), (240.0, 640.0)])
  v = Contour.polygon([(0.0, 640.0), (560.0, 640.0), (320.0, 0.0), (240.0, 0.0)])
  h = ["#..#", "#..#", "####", "#..#", "#..#"]
  shapes = [
    Shape.from_outline("A", [a]),
    Shape.from_outline("V", [v]),
    Shape.from_mask("H", 4, 5, (column, row) => h[row][column] == '#', pixel_size: 128),
  ]

  reference = Pair { first: "H", second: "H", distance: 180 }
  distances = Distances.measure(shapes, reference, Options { clearance: 40 })
  table = Table.condense(distances, tolerance: 5)

  Console.print("{table.margins("H") else panic("H was measured")}")  // Margins { left: 90, right: 90 }
  Console.print("{table.correction("A", "V") else 0}")  // -57
  Console.print("{table.place(["H", "A", "V"])}")  // [90, 693, 1198]
}
```

It takes four steps.

1. **Make the shapes,** from outlines of lines and curves, or from masks of pixels. y grows upward, and coordinates may be up to ten million from zero. All results are whole numbers, so draw large, or give a mask a `pixel_size`.
2. **Measure them.** `Distances.measure` computes each pair's *distance*, which runs from the right of one shape's *bounds*, the box around its ink, to the left of the next one's. It's negative if they overlap. The *clearance* is the least white that you allow between two shapes' ink, measured sideways. For the reference, `nn` suits text and `HH` suits capitals.
3. **Condense the distances.** The table gives each shape a *margin* on each side, and a pair's distance is its two facing margins plus a *correction*, which is usually 0. The *tolerance* is how far that may be from the computed distance. A larger one makes the table shorter, and 1% of the font's size is a good start.
4. **Set a row.** `table.place` returns how far to move each shape. It uses the table's distances, and widens one only where a shape would come too close to an earlier one, as the bars of `T.T` might.

demo/main.stet is a longer example. Build it with `stet build demo/main.stet -o tmp/demo`, and `tmp/demo tmp/word.svg` will draw a word both with equal gaps and spaced by eye.

## How it sees a shape
A shape's left and right sides are its *edges*. The package cuts the heights into horizontal strips called *bands*, and samples an edge by finding its outermost ink in each band. Two edges are *identical* if they're sampled the same and their shapes have the same top and bottom.

The white between two edges is averaged over the heights that both shapes reach, and a deep hollow counts only in part. The clearance applies to ink in one band or in two that adjoin, so a period may still tuck beneath a T.

Edges that look alike form a *class*, so that one correction can serve many pairs. An *exception* replaces that correction for the pairs that it doesn't suit. To make a font, read the table's `right_classes()`, `left_classes()`, `corrections()` and `exceptions()`. A font needs the corrections to keep the clearance, and even then it keeps only neighbors clear.

## Options
| Option | Meaning | Default |
|-|-|-|
| `clearance` | The least white between two shapes' ink. | Required |
| `fixed` | Pairs whose distance you set yourself. Each also holds for pairs with identical facing edges, from the same groups. | None |
| `step` | The height of a band. | 1/64 of the main reference's height |
| `depth` | How much of a hollow counts as white. More brings open shapes closer. | 3/16 of each reference's height |
| `groups` | Shapes that are spaced by a rule of their own, as described below. | None |
| `least_margin` | Smaller margins are raised to this, for displays that cut off ink outside them. The corrections take up the difference. | None |

One reference can't space a whole font, so you can put shapes in *groups*. The shapes that no group lists keep the main reference.
- `Group.with_reference(["H", "I"], Pair { first: "H", second: "H", distance: 160 })` gives the capitals a reference of their own.
- `Group.with_width(["0", "1"], 560)` gives the figures a *set width*. Each one's bounds and margins add up to 560, so they stand in columns. To meet a least margin, such a shape slides within its width.
- `Group.with_width([], 250, blanks: ["space"])` makes a *blank*, which has a width and no ink. That's the way to make a space, since an outline or a mask with no ink is refused.

`measure` fails with a `SpacingError` if a name is unknown or repeated, if a reference has a shape from outside its group, or if a fixed pair has a set width or contradicts another. It also fails if a distance or a width is too small, and then gives the least that would do. A setting outside its type's range, such as a negative clearance, panics.

Time grows with the square of the number of distinct edges. At a tolerance of 1%, the 94 ASCII characters of DejaVu Sans take under 10 ms to condense, and all 5,857 of its characters with ink take about 10 s. Time and memory also grow with the number of bands, so pass a `step` if some shapes are far taller than the reference.

[NOTES.md](NOTES.md) has the exact rules.

## What's proved
The proofs start from each shape's bounds and sampled edges, and take the measure of white as given. They hold for any input that `measure` accepts, but don't rule out a panic. [src/proved.stet](src/proved.stet) states each of these exactly.

- No pair's sampled edges come closer than the clearance, as computed or in `table.distance`. Nor do those of any two shapes in a row.
- `table.distance` is within the tolerance of the computed distance. The references and the fixed distances come out exactly in both.
- Shapes of one group with identical facing edges get identical distances. With a set width, the widths of their bounds and their other edges have to match too.
- A row departs from the table's distances only by as much as the clearance needs.
- Unless a fixed distance or the clearance decides, a pair with no set width is computed by these rules, which use the margins before any is raised:
  - A pair from one group has the white of that group's reference, to within half a unit.
  - A pair from two groups has the distance that the main reference's white gives it, plus what the groups add to its facing margins.
  - Two shapes that share no height are within a unit of the sum of their facing margins.
- A pair with a blank or a shape of set width gets the sum of its facing margins, or as little more as the clearance needs. A row from one such group falls into columns of exactly its width.
- A blank's margins are 0 and its width, and no other margin is less than the least margin. A least margin raises or slides a shape no further than it must, and changes no computed distance between shapes with no set width.
- Adding a group at the end of the list changes no margin outside it, and no computed distance there that isn't fixed.

Smaller claims stand beside the code, and `stet prove --list-claims` lists them all.

## What's only tested
- The bounds and the sampled edges miss no ink, however thin it is, so real ink keeps the clearance too, to within 0.00001 of a unit.
- The measure of white, the margins and the likeness of a class's edges agree with a plain model.
- The lists of classes, corrections and exceptions agree with `table.distance`.
- A group with a reference is spaced as it would be alone in the same bands, and a fixed distance spreads to just the pairs that it should.
- Neither a set width nor a least margin changes a class.
- Good input is accepted, and a refusal gives the least distance or width that would do. Only parts of that are proved.
- The largest coordinates overflow nothing, tables are short, making one takes no memory for each pair, and a row's time grows only in step with its length.

[AGENTS.md](AGENTS.md) says where each kind of test is.
