# Reviews

## 2027-01-08, at 5ccfcac
**No bug was found.**

### What was tried
The package was called from a project that imports it, which isn't committed.
- **160,000 generated signs, with 60 calls each,** against a new model of the rules. They mixed every kind of wiring and depth, flat and shaded text, empty areas, pages, longest rounds and their refusals, failed sends, and changes in the middle of a refresh. Times went to ±2^60 µs, gaps to 2^56, and powers from 0 to 2^32 − 1. All 3.1 million refreshes agreed, and nothing panicked.
- **Large input:** 65,535 panels across or down, 65,535 row groups, text of 10 million columns, and 100,000 via stops. Each was shown within 5 s. The slowest was 65,536 areas of one lamp each, at 9 s.
- **Bitmaps:** 100,000 generated joins, and art that's empty, ragged or not ASCII.
- **The README's examples, and the demo** with good and bad limits.
- **bench/service.stet** took 87 to 325 ns a refresh, where README.md has 33 and 57. The machine has AVX-512, but its times varied by up to twice between runs, so this doesn't show that the code has slowed.

### For the owner to decide
README.md or NOTES.md allows each of these, but each could hurt a user. The sign is 128 by 16 lamps of 40 mW, in 4 row groups.

1. **A longest round can be accepted though the end of a text is never drawn.** This is the open question in NOTES.md. Take a destination and four via stops, on ten pages with the usual hold and scroll, where only the destination's English scrolls.
   - With English of 159 columns, a longest round of 19 s is accepted, and leaves the last column 232 µs. Drawn 400 times a second, it appeared in none of 100 rounds.
   - With 160 columns and 20 s, the end stands for 0.115 s, against 1.53 s for the start.
   - Pages that stand still have no least time either. With a longest round of 10 ms, six of ten were never drawn.

   Should a turn, and the end of a text, have a least time?
2. **A low brightness blanks the sign, with no warning.** Levels are rounded to the nearest, so fully lit text is wholly dark at a brightness of 127 with one plane, 42 with two, or 8 with four. `show` succeeds, and `is_dimmed` is false. A caller who halves the brightness at night could lose the text. Should a lit dot keep level 1, as it does under dimming?
3. **The peak power isn't limited.** With one plane, every lamp lit and a limit of 2,000 mW, each lit flash draws 20,480 mW. Can the supply take that?
4. **A send that lights its lamps and then fails is repeated, and the limit doesn't count that.** On the same sign, a driver that kept failing just after it lit the second flash never got to the rest. Its mean was 20,480 mW. Even after `show([])`, it was offered that lit flash. Should a caller be able to give up a refresh?
5. **A low limit slows the refresh, and at last blanks the sign.** That sign's refresh of 4 ticks takes 41 under 2,000 mW, and 5,462 under 15 mW. Under 1 mW it's dark, and `is_dimmed` doesn't tell that from ordinary dimming. Should a caller be told?

## 2027-01-08, at c3b8f90
**No bug was found.** This review looked where the one above didn't.

### What was tried
The callers were in a project that imports the package, and aren't committed.
- **Other builds.** 3,000 generated signs, mostly with panels of real sizes, had 50 calls each. Every flash matched a separate model in the plain, release, `--dev`, `--min`, `--no-avx512`, Wasm and JavaScript builds. Times, gaps and powers included those near 2^32, and times and gaps near 2^53. A build for arm64 compiled, but wasn't run. Node 22 itself crashed on the Wasm build until it was given `--no-turbo-fast-api-calls`.
- **Copies of a sign,** made among those calls, even in the middle of a refresh. Neither one disturbed the other.
- **Three tasks sharing a sign.** Two replaced what it showed while the third sent flashes. None of 1,000 refreshes mixed two frames.
- **Shipping.** `stet release` passes for the package and for an importer, as does the importer's `stet prove deps`. Built into a C library, it gives the ticket's case 7.
- **A long life.** Three million changes of destination, some of them refused, ran within 14 MB.
- **Extremes that meet.** 110,592 combinations of empty and huge rectangles, empty text, and the least and greatest steps, pauses and gaps were each shown in five ways, with no panic. `Bitmap.join` does panic if glyphs with no rows add up to over 2^56 columns, which no real text could.
- **One argument at a time.** For four routes, each longest round from 1 ms to 40 s was tried, by the millisecond. Allowing more time never brought a refusal or a shorter round. On 192 by 32 lamps, with 30 wirings, moving both lines and sending the refresh always averaged under 20 µs, with or without pages or shades.

### For the owner to decide
README.md or NOTES.md allows each of these too. The sign is the same as above, and a text that's given by its size has every dot lit.

6. **An empty line can get a dark page of its own.** With Chinese of 48 by 16 and English of 0 by 7, `Destination.pages` gives two pages, so the sign is dark for 3 s in every 6. The same happens if the English is just a space. With English of 0 by 0, there's one page. Should a line with nothing to show be left out?
7. **One column too many can rule out a short round, and the refusal doesn't say what would do.** Take Chinese of 48 by 16 and four via stops that fit, on ten pages with the usual hold and scroll. With English of 128 by 7, even a longest round of 1 ms is accepted. With 129 by 7, all up to 15.03 s are refused, since the pause isn't shortened. The sign then goes on showing the destination that it had before. Should the pause shrink too, or the refusal give the least round that fits?
8. **The route number's brightness jumps by a third as the text beside it scrolls.** Take two planes, a limit of 10,000 mW, and plain areas for a route number of 20 by 16, Chinese of 20 by 8 and English of 120 by 5. The route number goes from level 2 to 3 at 1.98 s, back at 5.79 s, and so on in every lap. Should a whole lap be dimmed alike?
9. **Dimming can wipe out text on a lit background.** Take two planes, and a bitmap that fills the sign, with shade 255 in every fourth column and 85 elsewhere. Undimmed, its levels are 3 and 1. Under 6,826 mW, two thirds of what it wants, every lamp has level 1, so the sign is one even block. Should a longer rest be used to keep levels apart?
10. **Changing the brightness starts the round again,** since the only way is to show the pages anew. A sign on page 2 went back to page 0. A caller who follows a light sensor every 2 s, and passes the time since `show_pages` as README.md says, would never leave that page. Passing the time since the first `show_pages` does keep the place. Should README.md say so?
