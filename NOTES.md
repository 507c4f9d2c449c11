# Notes

## Open questions
None.

## Rules that must always hold
1. No two neighbors come closer sideways than my clearance, in one band or in two that adjoin, as computed or in the condensed table. In a row, that's true of every two shapes, so with a clearance of 1 or more no ink touches another shape's, even at a corner. The rule holds for a clearance of 0 too. Rounding errors may take up to 0.00001 of a unit from it.
2. Shapes with identical facing edges get identical spacing, as computed and in the table.
3. The table gives every pair its computed distance, to within my tolerance.
4. A distance that I fixed comes out exactly, as computed and in the table, and so does my reference pair's.
5. Every other pair encloses as much apparent white as my reference pair, unless the clearance holds it apart.
6. Sampling misses no ink, however thin the stroke. Ink is located to about a millionth of a unit, so an edge that passes a band's line by less than that may count as stopping at it.
7. A row departs from the table only by the least that the clearance needs. There the clearance comes before rules 2 to 5.
8. A row's time grows only in step with its length.

## Other rules
- Ink is only clear of an earlier shape's if it's to the right of it, in a row just as in a pair. So a very negative distance can't carry a shape past an earlier one at its own height.
- The clearance is judged on the sampled edges, which are rounded outward to whole units. So ink whose coordinates aren't whole may get a little more than it needs.
- The reference pair counts as a fixed distance, so no tolerance changes it.
- A fixed distance spreads to pairs with identical facing edges: fixing `n o` also fixes `m o` if n and m have the same right edge. Two that disagree about the same edges are refused.
- A fixed distance that breaks the clearance is refused, and the failure gives the closest that would do.
- A shape's margins depend only on its own edges, the reference pair and the options. Adding or reordering shapes changes no margin and no computed distance, though it may change classes and corrections.
- If the reference's white doesn't split evenly, left margins get the larger part. So a symmetric shape's left margin may be up to two units larger than its right.
- Shapes that share no height, such as a period and a quote, are spaced by their margins, give or take a unit of rounding, unless the clearance holds them apart.
- Bands start at y = 0. Two edges are identical if they're sampled the same in every band, so the same edge at another height is a different one.
- Bounds fit the ink and are rounded outward, unless they pass a whole unit by less than a millionth. So a mask's blank border doesn't count. A contour that's only a point or an exactly level line isn't ink, but one that slopes at all is.
- An outline that doesn't end at its start is closed by a straight line.
- Classes don't depend on the tolerance. An edge joins a class if it differs from the first member by at most a fifth of `depth` on average, over the heights that either of them reaches.
- Every shape is in one left class and one right class, even if it's alone there.
