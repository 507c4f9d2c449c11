# Notes

## Open questions
None.

## Rules that must always hold
1. No two neighbors come closer sideways than my clearance, in one band or in two that adjoin, as computed or in the condensed table. In a row, that's true of every two shapes, so with a clearance of 1 or more no ink touches another shape's, even at a corner. The rule holds for a clearance of 0 too. Rounding errors may take up to 0.00001 of a unit from it.
2. Shapes of one group with identical facing edges get identical spacing, as computed and in the table. With a set width, that takes the same width of bounds and the same other edge too.
3. The table gives every pair its computed distance, to within my tolerance.
4. A distance that I fixed comes out exactly, as computed and in the table, at any tolerance. Each reference pair counts as a fixed distance.
5. Every other pair from one group with a reference encloses as much apparent white as that reference, unless the clearance holds it apart. The shapes that no group lists are such a group, with the main reference.
6. Sampling misses no ink, however thin the stroke. Ink is located to about a millionth of a unit, so an edge that passes a band's line by less than that may count as stopping at it.
7. A row departs from the table only by the least that the clearance needs. There the clearance comes before rules 2 to 5, 9 and 10.
8. A row's time grows only in step with its length.
9. A pair from two groups with references gets the distance that equal white would give it with no groups, plus what the groups add to its two facing margins before any is raised, unless I fixed it or the clearance holds it apart.
10. A pair with a blank or a shape of set width gets the sum of its facing margins, once they're raised or slid, or as little more as the clearance needs, exactly so in the table. Two from one such group never get more, and no correction or exception covers them.
11. A row from one group of set width falls into cells of exactly that width, with each shape at its left margin, at any tolerance.
12. Adding a group changes no margin or computed distance among the shapes outside it, except where a fixed distance no longer spreads.
13. No shape with ink has a margin in the table that's less than my least margin. A blank's left margin is always 0, and its right margin is its width.
14. A pair that's fixed or spaced by white has the same computed distance with a least margin as without.
15. Edges of one group that are sampled the same are in one class, and changing a set width changes no class.
16. Two shapes share no height if the bounds of one end at or below where the other's begin, as with a period and a quote. Their white is what each would enclose with a straight stem, in a reference pair too. So they're spaced by their margins before any is raised, give or take a unit, at any step, unless a fixed distance, a set width or the clearance decides.
17. A width is refused just if one of the group's shapes with ink can't fit between two least margins, or if any two of them, once slid, would break the clearance, even a shape beside itself. So a blank is never the reason. The failure gives the first such group's position and the least width that would do. It names the least margin if that width is just the widest shape's bounds plus twice the least margin, and otherwise the clearance.

## Other rules
### Sampling
- Bands start at y = 0, and all groups share them. So the same edge at another height is a different one.
- Bounds fit the ink and are rounded outward, unless they pass a whole unit by less than a millionth. So a mask's blank border doesn't count. A contour that's only a point or an exactly level line isn't ink, but one that slopes at all is.
- An outline that doesn't end at its start is closed by a straight line.
- Where an edge is almost level as it crosses a band's line, a rounding error can change its sample. Shapes that give an edge the same points, in either direction, have it sampled the same.

### White and margins
- Ink shades the white above and below it, which closes narrow openings like the mouth of a C. A hollow counts only as far as `depth`, but a channel that runs all the way between two shapes, as in AV, counts for up to twice that on each side. The heights of the reference pair have most weight.
- A shape's margins depend only on its own edges, its group's reference pair and the options. With a set width, they depend on the main reference and the width of its bounds. Adding or reordering shapes changes no margin and no computed distance, though it may change classes and corrections.
- If the reference's white doesn't split evenly, left margins get the larger part. So a symmetric shape's left margin may be up to two units larger than its right. With a set width, it may also be one unit smaller.
- With no set width, a margin that's too small becomes exactly the least margin, and the others stay as they are. A negative least margin allows some overhang. In the table, a pair may then be looser than with no least margin, within the tolerance of its computed distance.

### The clearance, fixed distances and rows
- Ink is only clear of an earlier shape's if it's to the right of it, in a row just as in a pair. So a very negative distance can't carry a shape past an earlier one at its own height.
- The clearance is judged on the sampled edges, which are rounded outward to whole units. So ink whose coordinates aren't whole may get a little more than it needs.
- A fixed distance spreads only to pairs from the same two groups, in that order: fixing `n o` also fixes `m o` if n and m are in one group and have identical right edges. Two distances only contradict each other if one would spread to the other.
- A width that's too small is refused before any fixed pair is.
- A row starts at x = 0 with its first shape's left margin, once that's raised. Where a row is widened, the rest of it follows from there. Ink keeps the clearance across a blank.

### Groups
- A shape of set width starts from the margins that it would have in no group, before any is raised. Each changes by half of what it takes to fill the width, and an odd difference is rounded down on the left. Then a margin that's too small becomes exactly the least margin, and the other gives up as much.
- A blank's bounds are empty, at x = 0. Its width may be 0, and its name can't be a shape's.
- A group of set width may be empty. A name in a group's reference that the group doesn't list counts as outside it, even if no shape has that name.

### Classes and exceptions
- An edge joins a class of its own group if it differs from the first member by at most a fifth of that group's `depth` on average, over the heights that either of them reaches. A group of set width has the main reference's `depth`. The tolerance and the least margin play no part.
- Every shape and every blank is in one left class and one right class, even if it's alone there. A class lists its blanks after its shapes.
- Twins are edges of one group that are sampled the same and have the same margin, but whose shapes' tops or bottoms differ. A pair of edges doesn't count again toward a correction if it needs just what the pair of their earliest twins needs.
- Twins share an exception only if every pair of them, across both sides, needs that same one. Otherwise each pair of edges is listed by itself, even where some agree. So if `b`, `c` and `d` are twins that need 2, 2 and 3 after `T`, there are three exceptions.
- Each exception is for a pair that would be wrong without it, and gives that pair its exact distance.
