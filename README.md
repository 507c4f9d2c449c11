# spacing
Spaces letters or icons by the apparent white between their outlines. You bring the shapes and one pair whose spacing looks right. You get a margin for each side of each shape, classes of similar edges, and corrections for the pairs that still need them.

Add it to a program with `stet add PATH_TO_THIS_FOLDER type/spacing`.

```stet
import type/spacing { Contour, Distances, Options, Pair, Shape, Table }

fn main() {
  a = Contour.polygon([(0.0, 0.0), (560.0, 0.0), (320.0, 640.0), (240.0, 640.0)])
  v = Contour.polygon([(0.0, 640.0), (560.0, 640.0), (320.0, 0.0), (240.0, 0.0)])
  h = ["#..#", "#..#", "####", "#..#", "#..#"]
  shapes = [
    Shape.from_outline("A", [a]),
    Shape.from_outline("V", [v]),
    Shape.from_mask("H", 4, 5, (column, row) => h[row][column] == '#', pixel_size: 128),
  ]

  reference = Pair { first: "H", second: "H", distance: 180 }
  distances = Distances.measure(shapes, reference, Options { clearance: 40 })
  table = Table.condense(distances, tolerance: 5)

  Console.print("{table.margins("H") else panic("H was measured")}")  // Margins { left: 90, right: 90 }
  Console.print("{table.correction("A", "V") else 0}")  // -57
  Console.print("{table.place(["H", "A", "V"])}")  // [90, 693, 1198]
}
```

demo/main.stet spaces nine capitals and prints their table. Build it with `stet build demo/main.stet -o tmp/demo`. Then `tmp/demo tmp/word.svg` also draws a word with equal gaps, and again spaced by eye.

## Using it
A *distance* runs from the right of one shape's bounds to the left of the next one's, and is negative if they overlap. Distances and margins are whole numbers in your own units, so draw large enough for that, or give a mask a `pixel_size`. A symmetric shape's left margin may be up to two units larger than its right. y grows upward, and coordinates may be up to ten million from zero.

| Call | What it does |
|-|-|
| `Shape.from_outline(name, contours)` | Makes a shape from lines and quadratic or cubic curves. |
| `Shape.from_mask(name, width, height, is_ink, pixel_size, bottom)` | Makes one from pixels, however you store them. |
| `Distances.measure(shapes, reference, options)` | Samples the edges. Its `distance(first, second)` gives a pair's computed distance. |
| `Table.condense(distances, tolerance)` | Makes the table. A larger tolerance makes it shorter, and 1% of the font's size is a good start. |
| `table.margins(name)`, `correction(first, second)`, `distance(first, second)` | Look up a shape or a pair. A distance is the two facing margins plus the correction. |
| `table.place(names)` | Sets shapes in a row, each clear of all the earlier ones, and returns how far to move each. |
| `table.right_classes()`, `left_classes()`, `corrections()`, `exceptions()` | List the table as a font stores it. A correction is for two classes, and an exception replaces it for some of their shapes. |

| Option | Meaning | Default |
|-|-|-|
| `clearance` | The least white between two neighbors' ink, measured sideways, in one band or in two that adjoin. | Required |
| `fixed` | Pairs whose distance you set yourself. Each also holds for pairs with identical facing edges. | None |
| `step` | The height of each sampled band. | 1/64 of the reference pair's height |
| `depth` | How much of a hollow counts as white. More brings open shapes closer. | 3/16 of that height |

A shape with no ink, such as a space, is refused. So is a fixed or reference distance that would break the clearance, or that contradicts another. The clearance needs the corrections, since the margins alone may let two shapes touch. Ink with a whole band or more between it, up and down, may tuck under, as a period does beneath a T.

A font made from the table alone keeps only neighbors clear, so the bars of `T.T` may collide above the period. `place` keeps every two shapes clear. It sets each at the table's distance from the one before it or, if that isn't clear of all the earlier ones, at the nearest whole position further right that is. The rest of the row follows from there. This can widen even a fixed distance, and can make pairs with identical edges stand differently.

No stroke is too thin to be seen. But to allow for rounding errors in your coordinates, ink is only located to about a millionth of a unit. An edge that passes the line between two bands by less than that may count as stopping at it, and real ink may come up to 0.00001 inside the clearance. Where an edge is almost level as it crosses such a line, a rounding error can still change its sample, so give shapes that share an edge the same points, in either direction.

## How it judges white
Each edge is cut into horizontal bands, and each band records its outermost ink. Ink shades the white above and below it, which closes narrow openings like the mouth of a C. A hollow counts only as far as `depth`, though a channel that runs all the way between two shapes, as in AV, counts for up to twice that on each side. The white is averaged over the heights that both shapes reach, with most weight on those of the reference pair. So choose `nn` as the reference for text, and `HH` for capitals.

Time grows with the square of the number of distinct edges, and memory with the number of shapes and the length of the table. Both also grow with the number of bands, so pass a `step` if some shapes are far taller than the reference pair. At a tolerance of 1%, the 94 ASCII characters of DejaVu Sans take under 10 ms to condense, and their 8,836 pairs need about 800 corrections and exceptions. All 5,857 of its characters that have ink take 10 s and 190 MB. A row's time grows in step with its length, at about a microsecond a shape.

## What's proved
These hold whenever the calls return, for any shapes and settings that `measure` accepts (src/proved.stet).
- No pair comes closer than the clearance, in one sampled band or in two that adjoin: in the computed distances or in `table.distance`. Nor do any two shapes in a row that `place` sets, however many stand between them.
- Shapes whose facing edges were sampled identically get identical distances, as computed and in the table.
- `table.distance` is within the tolerance of the computed distance for every pair.
- `place` leaves the table's distance between each two neighbors' bounds. Or else it leaves more, and one unit less would break the clearance with some earlier shape.
- The reference and the fixed distances come out exactly, as computed and in the table.
- Any pair with other facing edges than those is computed to have the reference pair's white, to within half a unit. Or else it has more, and one unit closer would break the clearance.

These are proved beside the code (src/distances.stet and src/tables.stet).
- Your `step` and `depth` are the ones used. The defaults come from the bounds of both reference shapes.
- `measure` refuses a name only if it's used twice or unknown. It refuses a distance only if it's less than the clearance, or differs from another that you gave. `place` refuses only an unknown name.
- Each exception is for a pair that would be wrong without it, and gives that pair its exact distance.

The proofs start from each shape's bounds and sampled bands, and take the measure of white as given. They don't say that those match the real ink, or that a call never panics.

## What's only tested
- That the bounds and the bands miss no ink. They're compared with points along random curves, and tried on hairlines down to the thinnest that a float can describe.
- That `place` keeps the clearance between the real ink of every two shapes: pixel by pixel for random masks, and point by point for random outlines with curves, hairlines and coordinates that aren't whole (tests/ink.tests).
- That an edge is sampled the same if it's moved sideways, drawn backward or part of a wider shape.
- The measure of white and the margins. They're compared with a plain model (src/plain.tests), as is every distance and every row of random shapes made of rectangles.
- That a symmetric shape's margins differ by at most two units.
- That the lists of classes, corrections and exceptions agree with `table.distance`.
- That `measure` accepts a distance which is less than the clearance if the ink stays clear, and otherwise gives the closest that would do. And that it accepts two different distances if their facing edges differ.
- That good outlines and masks are accepted and bad ones refused, and that the largest coordinates overflow nothing.
- That each edge is like the first of its class, and that no two firsts are alike, by the plain model.
- That a row's time grows only in step with its length, by setting rows of up to a million shapes.
- That tables are short, and that making one takes no memory for each pair (tests/memory.tests). The table isn't the shortest possible.

## What's checked as it runs
A setting outside its type's range, such as a negative clearance, panics. So would an overflow or a bad index, in place of giving a wrong answer.
