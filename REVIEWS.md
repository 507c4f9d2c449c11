# Reviews

## 2027-01-09, at 8ca1520: no bug found

### What I tried
I called the package from a separate program, and checked its answers with a script that finds the ink for itself.
- The 94 ASCII characters of four DejaVu fonts, with and without groups, at two tolerances, with no least margin and with three. I checked the clearance between real ink in pairs and rows, the tolerance, the lists against `table.distance`, and both of the ticket's "must hold" rules.
- 2,500 random jobs of curves, with points within millionths of a band's line, groups of both kinds, a blank and a least margin. Each width that a refusal gave was accepted, one unit less was refused, and its rows fell into cells. Also 600 jobs of random masks.
- Real letters moved sideways by up to nine million, at three scales. Each copy was spaced just as its original was. So were the random curves, except in 20 jobs of an earlier run that put points exactly one or two millionths off a whole unit, which is the stated limit of accuracy.
- Every tolerance from 0 to 199 on DejaVu Sans, whose table never got longer. Both of README.md's programs, and an empty row.
- All 5,857 inked characters of DejaVu Sans took 12 s, with a least margin or without. All 3,302 of DejaVu Sans Mono, in one group of set width, took 3.5 s.

### For the owner to decide
README.md or NOTES.md gives each of these, so none is a bug, but each could hurt a user. The small cases use the ticket's outlines and settings, with `n n` at 100, a step of 10 and a clearance of 40.
1. **A least margin can get a monospaced font refused at its own width.** Put DejaVu Sans Mono's 94 ASCII characters in a group of width 1233, with a clearance of 0. The main reference is a copy of its `n` beside itself, at 380. With no least margin, `K`, `R`, `#`, `W` and `w` get negative right margins. At a least margin of 0, `measure` refuses the width and asks for 1258, though every character fits its cell as drawn, and `K`, with 158 and -13, has room to slide. So a display with cells of 1233 can't use the option, where the ticket says that such a margin is raised. This is the first open question in NOTES.md.
2. **Above a tolerance of 0, a least margin can loosen pairs in the table.** At a tolerance of 40, `n T` gets 18 with no least margin, and 50 at a least margin of 0. Its computed distance is 15 both times. For DejaVu Sans's ASCII at 1% (`n n` at 300, clearance 40, step 17, tolerance 20), a least margin of 0 loosens 1,228 of 8,836 pairs, by up to 26, and tightens 1,065. The ticket says "It mustn't loosen my text", but its rule is about computed distances, which do hold.
3. **A positive least margin rules out a zero-width space.** A blank of width 0 is refused at a least margin of 1, though it has no ink to cut off. And at 10, a blank of width 250 goes from 0 and 250 to 10 and 240, where the ticket says that other margins stay as they are. This is the second open question in NOTES.md.
4. **A font made from the table alone can let ink collide.** `T .` and `. T` each get -80, so in `T . T` the two bars would overlap by 70. `place` keeps them 40 apart, but a font doesn't call it.
