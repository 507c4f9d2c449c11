# Notes

## Open questions
- **Does a fixed distance spread to pairs with the same facing edges?** The spec wants both "identical edges get identical spacing" and "fixed distances exactly". To keep both, it does: fixing `n o` also fixes `m o` if n and m have the same right edge. Two fixes that disagree about the same edges are refused.
- **What if a fixed distance is closer than the clearance?** One of the two promises would have to break, so it's refused, and the failure gives the closest distance that would do.

## Rules that must always hold
1. No two neighbors come closer than my minimum clearance at any sampled height, either as computed or in the condensed table.
2. Shapes with identical facing edges get identical spacing.
3. The table gives every pair its computed distance, to within my tolerance.
4. A distance that I fixed comes out exactly, and so does my reference pair's.
5. Every other pair encloses as much apparent white as my reference pair, unless the clearance holds it apart.
6. Sampling misses no ink, however thin the stroke.
