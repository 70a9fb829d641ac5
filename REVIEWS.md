# Reviews

## 2027-01-08, at 5ccfcac
**No bug was found.**

### What was tried
The package was called from a project that imports it, which isn't committed.
- **160,000 generated signs, with 60 calls each,** against a new model of the rules. They mixed every kind of wiring and depth, flat and shaded text, empty areas, pages, longest rounds and their refusals, failed sends, and changes in the middle of a refresh. Times went to ±2^60 µs, gaps to 2^56, and powers from 0 to 2^32 − 1. All 3.1 million refreshes agreed, and nothing panicked.
- **Large input:** 65,535 panels across or down, 65,535 row groups, text of 10 million columns, and 100,000 via stops. Each was shown within 5 s. The slowest was 65,536 areas of one lamp each, at 9 s.
- **Bitmaps:** 100,000 generated joins, and art that's empty, ragged or not ASCII.
- **The README's examples, and the demo** with good and bad limits.
- **bench/service.stet** took 87 to 325 ns a refresh, where README.md has 33 and 57. The machine has AVX-512, but its times varied by up to twice between runs, so this doesn't show that the code has slowed.

### For the owner to decide
README.md or NOTES.md allows each of these, but each could hurt a user. The sign is 128 by 16 lamps of 40 mW, in 4 row groups.

1. **A longest round can be accepted though the end of a text is never drawn.** This is the open question in NOTES.md. Take a destination and four via stops, on ten pages with the usual hold and scroll, where only the destination's English scrolls.
   - With English of 159 columns, a longest round of 19 s is accepted, and leaves the last column 232 µs. Drawn 400 times a second, it appeared in none of 100 rounds.
   - With 160 columns and 20 s, the end stands for 0.115 s, against 1.53 s for the start.
   - Pages that stand still have no least time either. With a longest round of 10 ms, six of ten were never drawn.

   Should a turn, and the end of a text, have a least time?
2. **A low brightness blanks the sign, with no warning.** Levels are rounded to the nearest, so fully lit text is wholly dark at a brightness of 127 with one plane, 42 with two, or 8 with four. `show` succeeds, and `is_dimmed` is false. A caller who halves the brightness at night could lose the text. Should a lit dot keep level 1, as it does under dimming?
3. **The peak power isn't limited.** With one plane, every lamp lit and a limit of 2,000 mW, each lit flash draws 20,480 mW. Can the supply take that?
4. **A send that lights its lamps and then fails is repeated, and the limit doesn't count that.** On the same sign, a driver that kept failing just after it lit the second flash never got to the rest. Its mean was 20,480 mW. Even after `show([])`, it was offered that lit flash. Should a caller be able to give up a refresh?
5. **A low limit slows the refresh, and at last blanks the sign.** That sign's refresh of 4 ticks takes 41 under 2,000 mW, and 5,462 under 15 mW. Under 1 mW it's dark, and `is_dimmed` doesn't tell that from ordinary dimming. Should a caller be told?
