# Reviews

## 2027-01-09, at 8ca1520: no bug found

### What I tried
I called the package from a separate program, and checked its answers with a script that finds the ink for itself.
- The 94 ASCII characters of four DejaVu fonts, with and without groups, at two tolerances, with no least margin and with three. I checked the clearance between real ink in pairs and rows, the tolerance, the lists against `table.distance`, and both of the ticket's "must hold" rules.
- 2,500 random jobs of curves, with points within millionths of a band's line, groups of both kinds, a blank and a least margin. Each width that a refusal gave was accepted, one unit less was refused, and its rows fell into cells. Also 600 jobs of random masks.
- Real letters moved sideways by up to nine million, at three scales. Each copy was spaced just as its original was. So were the random curves, except in 20 jobs of an earlier run that put points exactly one or two millionths off a whole unit, which is the stated limit of accuracy.
- Every tolerance from 0 to 199 on DejaVu Sans, whose table never got longer. Both of README.md's programs, and an empty row.
- All 5,857 inked characters of DejaVu Sans took 12 s, with a least margin or without. All 3,302 of DejaVu Sans Mono, in one group of set width, took 3.5 s.

### For the owner to decide
README.md or NOTES.md gives each of these, so none is a bug, but each could hurt a user. The small cases use the ticket's outlines and settings, with `n n` at 100, a step of 10 and a clearance of 40.
1. **A least margin can get a monospaced font refused at its own width.** Put DejaVu Sans Mono's 94 ASCII characters in a group of width 1233, with a clearance of 0. The main reference is a copy of its `n` beside itself, at 380. With no least margin, `K`, `R`, `#`, `W` and `w` get negative right margins. At a least margin of 0, `measure` refuses the width and asks for 1258, though every character fits its cell as drawn, and `K`, with 158 and -13, has room to slide. So a display with cells of 1233 can't use the option, where the ticket says that such a margin is raised. This is the first open question in NOTES.md.
2. **Above a tolerance of 0, a least margin can loosen pairs in the table.** At a tolerance of 40, `n T` gets 18 with no least margin, and 50 at a least margin of 0. Its computed distance is 15 both times. For DejaVu Sans's ASCII at 1% (`n n` at 300, clearance 40, step 17, tolerance 20), a least margin of 0 loosens 1,228 of 8,836 pairs, by up to 26, and tightens 1,065. The ticket says "It mustn't loosen my text", but its rule is about computed distances, which do hold.
3. **A positive least margin rules out a zero-width space.** A blank of width 0 is refused at a least margin of 1, though it has no ink to cut off. And at 10, a blank of width 250 goes from 0 and 250 to 10 and 240, where the ticket says that other margins stay as they are. This is the second open question in NOTES.md.
4. **A font made from the table alone can let ink collide.** `T .` and `. T` each get -80, so in `T . T` the two bars would overlap by 70. `place` keeps them 40 apart, but a font doesn't call it.

## 2027-01-09, at 9992c30: two bugs, neither of which breaks the clearance or the tolerance

### What I tried
I called the package from a separate program, and looked where the last review didn't: fixed distances and their refusals, classes, italics, and what changes with one argument.
- 20,000 random jobs of polygons, against a model in exact fractions, with groups, a blank, up to four fixed distances, and the step, depth and tolerance at both ends of their ranges. The 14,121 refusals each named the right pair, and the right closest distance or the pair it conflicts with. In the other 5,879, the bounds, the clearance, the spreading of fixed distances, the lists and a row all agreed with the model.
- The ASCII of all 22 DejaVu fonts, with its curves split, turned into cubics, drawn twice, rotated and rotated back, turned upside down, mirrored and shuffled. No computed distance changed.
- The same characters at steps one unit apart, which showed bug 1, and a set width against a reference for the same group, which showed bug 2.
- Times for 1,500 characters, changing one thing at a time: the depth, the tolerance, the clearance, the scale, a group for each shape, 100,000 blanks and 500,000 fixed pairs. Each took at most 4 s, against 1.2 s. A step of 1 took 19 s and a hyphen as the reference 9 s, in step with their bands, as README.md says.

I found no new gap for the owner. The four above still stand.

### Bugs
Both small cases use `n` as a rectangle 400 wide and 480 high, with `n n` at 100, a step of 10, a clearance of 40 and a tolerance of 0.

1. **Shapes that share no height aren't spaced by their margins, if one ends just below the other.**
   - Input: `.` is a square of 92 at (0, 0). `T` has the corners (220, 96), (300, 96), (300, 656), (520, 656), (520, 736), (0, 736), (0, 656), (220, 656). So the period ends 4 units below the T's foot.
   - Right answer: `T .` gets 15, give or take 1, since its facing margins are -35 and 50. NOTES.md says that shapes that share no height "are spaced by their margins before any is raised, give or take a unit of rounding, unless the clearance holds them apart".
   - What it did: `T .` gets -80, as computed and in the table. With the T moved up by 4 more, it has the same margins, and gets 15.
   - It happens in the ASCII of 17 of the 22 DejaVu fonts, at the default step, with `n n` or `H H` at 300 and a clearance of 40, and it can go either way. In DejaVu Sans with `H H`, the underscore ends 6 units below the braces. `_{` gets -111 where its margins give 146, and `_}` gets 300 where they give 115. At a step of 24 in place of 23, both get their margins. In DejaVu Sans ExtraLight with `n n`, `>,` gets 45 where its margins give 181.
2. **The margins of a group of set width change its classes.** This does less harm, since every distance is still right.
   - Input: `a`, `b`, `c` and `d`, in that order, each have the corners (0, 0), (w, 0), (w, 480), (x, 480), (x, 10), (0, 10). Their x is 0, 15, 25 and 15, and their w is 400, 400, 400 and 401. So `b` and `d` have the same left edge. The four are one group, of width 560 and then of width 561.
   - Right answer: the same left classes at both widths. Only the margins differ, and NOTES.md says of such a group that "its margins play no part in its classes".
   - What it did: the group's left classes are `a b` and `c d` at 560 and 562, but `a b d` and `c` at 559, 561 and 563.
   - It splits identical edges in real fonts too. Put DejaVu Sans Mono's ASCII and U+00C0 to U+017F in a group of width 1500, with a copy of its `n` beside itself at 380, and a clearance of 0. `d` and `ď` have identical left edges, but `d` is classed with `#` and `&`, and `ď` with `è`.
