# lampsign

This package draws a minibus's route number and its Chinese and English destination on a sign made of chained lamp panels. Such panels light only one group of rows at a time. They make shades by flashing a bit plane for each binary digit of a lamp's level, each for twice as long as the last.

You give the package your text as bitmaps, the panels' wiring and a power limit. It scrolls any text that doesn't fit, dims any frame that would draw too much, and tells you which bytes to send, which rows to light, and for how long. It does no input or output of its own.

## Show a destination
Add the package to your project with `stet add PATH/TO/lampsign minibus/lampsign`. Then put this in src/main.stet, and run it with `stet run`.

```stet
import codec
import minibus/lampsign { Bitmap, Destination, Power, Sign, Wiring }

fn main() {
  // Two panels of 8 by 12 lamps. Each lights every other row at a time, and zigzags in runs of 4.
  wiring = Wiring { panel_width: 8, panel_height: 12, row_groups: 2, run: 4, panels_across: 2 }

  // Two bit planes give the levels 0 to 3.
  var sign = Sign(wiring, 2, Power { lamp_milliwatts: 40, limit_milliwatts: 2000 })
  destination = Destination {
    chinese: Bitmap.from_art(["..#..", "#####", "#.#.#", "#####", "..#.."]),
    english: Bitmap.from_art([
      "8##.###.#..#.###.##8.8#8.#..",
      "#...#...##.#..#..#.#.#.#.#..",
      "#...##..#.##..#..##..###.#..",
      "#...#...#..#..#..#.#.#.#.#..",
      "8##.###.#..#..#..#.#.#.#.###",
    ]),
  }
  sign.show(destination.areas(wiring))

  // A real sign repeats these two calls, with the time since `show`.
  sign.draw(2s)
  sign.send_refresh(flash => {
    Console.print("shift out {codec.hex(flash.bits)}, light group {flash.group} for {flash.ticks}")
  })
}
```

It prints one refresh, which here has four flashes:

```text
shift out 000000e22020ae48a8a66000, light group 0 for 1
shift out 0000000220330aa0ee0aa000, light group 1 for 1
shift out 000000e22020aee8a8a6e000, light group 0 for 2
shift out 0000000220330aa0ee0aa000, light group 1 for 2
```

A **flash** is one row group of one bit plane. Your driver shifts out its `bits` in order, highest bit first, latches them, and lights its `group` for its `ticks`. You choose how long a tick is. Only the last flash of a refresh has `ends_refresh`. A driver that runs on a timer can take one flash at a time with `send_flash`, and can draw or show something new between any two.

Bitmaps come from a font's bits (`from_bits`), a byte for each dot (`from_shades`) or strings (`from_art`), and `Bitmap.join` sets glyphs in a line. To describe your panels, see the drawing in [parts/wiring.stet](parts/wiring.stet). For a layout of your own, pass `show` a list of [`Area`s](parts/area.stet), and give a `Scroll` to any whose text may be too wide.

To watch a sign for 10 seconds, run the demo from this folder, in a true-color terminal of 80 columns:

```sh
stet build demo/main.stet -o out/demo
out/demo
out/demo 1500    # This is dimmed to a limit of 1,500 mW.
```

## Show pages
A sign can also show pages that take turns, round and round. Use them where the Chinese and the English don't fit one above the other, or to show via stops. Showing pages or plain areas replaces whatever was there.

```stet
import minibus/lampsign { Bitmap, Destination, Power, Sign, Stop, Wiring }

fn main() {
  wiring = Wiring { panel_width: 8, panel_height: 2, row_groups: 2, run: 8 }
  var sign = Sign(wiring, 1, Power { lamp_milliwatts: 10, limit_milliwatts: 1000 })
  destination = Destination {
    route: Bitmap.from_art(["#", "#"]),
    chinese: Bitmap.from_art(["#####", "#.#.#"]),
    english: Bitmap.from_art(["###"]),
  }

  // The destination's lines need a page each, and the via stop's share one. Each is held for 2 s.
  via = Stop { chinese: Bitmap.from_art(["#"]), english: Bitmap.from_art(["##.##"]) }
  sign.show_pages(destination.pages(wiring, [via], 2s))

  // Draw and send as before, with the time since `show_pages`.
  sign.draw(5s)
  if sign.page() is some(page) and sign.round_time() is some(round) {
    Console.print("page {page}, in a round of {round}")  // page 2, in a round of 6s
  }
}
```

For a layout of your own, give each `Page` its `areas`, or none if it's dark, and its `hold`, which is 3 seconds unless given. `page()` counts from 0, and both it and `round_time()` are none unless pages are showing.

With many via stops, the destination can be slow to come round. `sign.show_pages_within(pages, 4.5s)` gives those pages a **longest round**, which is forgotten when anything else is shown.

To follow a light sensor, show the same pages again with a new `brightness`, from 0 to 255, and with any longest round that they had. Keep the earlier clock, and the sign keeps its place. Call `draw` before you send again, since showing pages draws the start of page 0. Count from 0 again only when the text changes.

## Size your supply for the peak
**The power limit is on the lamps' mean over one refresh, and the peak isn't limited.** Dimming only lowers the part of the time for which lamps are lit. A flash still draws `lamp_milliwatts` for each lamp that it lights, up to a whole row group, and that peak can last for many flashes in a row. Under a limit of 15 W, text that wants 30.7 W draws all of that for nearly half of each refresh.

A dimmed frame's refresh may end with a **rest**, which is one more flash of the usual size, for group 0 and with every bit 0. Send it like any other. A long rest can make the sign flicker: with one plane, a sign that wants ten times its limit refreshes at about a tenth of its usual rate.

## What's proved
These rules are proved for any wiring, depth, text and order of calls. [parts/ideal.stet](parts/ideal.stet) says what each lamp should show, the claims on `Sign` say that it's drawn, and those in [proved.stet](proved.stet) say that a driver is sent it.

- Every lamp has its own place on the wire. It shows the dot that belongs on it at the time that you asked for, and is dark if there's none.
- In one refresh, each lamp is lit for exactly as many ticks as its final level.
- No refresh's mean power is over the limit. A frame is dimmed just when it would otherwise be over, and `is_dimmed` says so.
- One refresh never mixes two frames. It begins with the newest, and sends its flashes once each and in order. If `send` fails, the refresh doesn't move past that flash.
- Text that fits stands still. Text that doesn't fit waits for its pause and then scrolls, and none of it is cropped.
- Every page has its whole turn in every round, and `page()` says whose turn the newest frame is of. Each dot of a scrolling text stays in view for at least one step, which is its `time_per_column`.
- Showing something that's refused changes nothing. The areas that a `Destination` lays out for a sign's wiring are never refused.
- `from_bits` and `from_shades` give just the dots that they were given.
- `draw` never allocates, even when a page turns.

[The exact rules](#the-exact-rules) below are proved too.

### Where the proofs stop
- **Being in view doesn't mean being seen.** It's up to you to draw and refresh at least once a step, and a clock that jumps can pass over a page. A longest round can leave the end of a text just one step, and a page that stands still just one microsecond, so leave some room.
- **A dot with a shade below 128 can round to level 0,** with no dimming at all. With one plane, it always does.
- **Lit time and power count each flash once, for just its ticks.** They don't cover a driver that leaves the lamps on for longer, or that lights a flash, fails, and then lights it again.
- The proofs cover the calls that return. A sign or a text that's too large for memory isn't refused. A `Wiring` whose sizes don't divide, or a `Scroll` with no time per column or a negative pause, panics when it's built.
- Sending is proved for the sample drivers in this project, including ones that fail, and not for every `send` that you could write.
- The proofs take the panels to be wired as parts/wiring.stet describes. Nothing has been tried on real ones.

## What's only tested
- The description of the wiring, including the sign's width and height, agrees with a separate model of the panels, which follows the wire a lamp at a time.
- No call panics, except as said above.
- `Bitmap.from_art` and `Bitmap.join` give the right dots.
- Pages keep their place when they're shown again at another brightness.
- `Destination.areas` gives the right reason when it refuses a destination.

The tests in [tests/](tests) also send the flashes through that model, with a stopwatch on every lamp, and compare what they see with a plain drawing. They do so for generated wirings, layouts, limits and orders of calls. `stet test` runs them, and `stet prove` checks the proofs.

## The exact rules
**Levels.** A lamp's level is its dot's shade times its area's brightness, rounded to the nearest level that the planes can show. But a shade of 128 or more has at least level 1 at any brightness above 0, so a sign with one plane can't be turned down, only off.

**Dimming.** A frame that's over the limit goes through three steps.
1. Each level is multiplied by the limit, divided by the power that the frame wanted, and rounded down, but a lit lamp keeps at least level 1.
2. If that would leave lamps that wanted different levels all at level 1, those that wanted the highest get level 2, so long as a rest can pay for it. This keeps text above a lit background, though other shades can still merge.
3. If the frame is still over the limit, it gets the shortest rest that brings it within. If 65,535 ticks are too few, the whole frame is dark instead, and has no rest. That's the only time that dimming puts a lamp out.

**Turns.** Text that's too wide loops in a plain area. On a page it scrolls once in each turn, and stops with its last column at the area's right edge, so its gap plays no part. It needs 2 × P + E + 1 steps, where P is its pause in steps, rounded up, and E is how many columns too wide it is. A turn lasts for the hold, or for as long as its slowest text needs if that's more. `round_time()` is the sum of the turns.

**A longest round.** Pages that are within it keep their turns. Otherwise each turn is multiplied by the longest round, divided by the full round, and rounded down to a microsecond. Text keeps its pause and its pace, so it needs a turn of at least P + E + 1 steps. A page that stands still only needs a turn above 0.

**Destinations.** The route number is fixed at the left, and the Chinese goes above the English in the columns that it leaves. `Destination.pages` lays out the destination, which is stop 0, and then each via stop. A stop gets one page if its lines fit. Otherwise each line that isn't blank gets its own, Chinese first, or just the Chinese does if both are blank. A line is blank if it has no shade above 0, whatever the brightness. Every page has the same route number, brightness, scroll and hold.

**Refusals.** Each call refuses just what's listed here.
- `show` fails with `BadArea` for the first area that reaches beyond the sign, overlaps an earlier one or has no room for its text.
- `show_pages` fails with `BadPages` for an empty list, or else for the first page with a hold of 0 or less or a bad area, or else for a round of more than 2^60 microseconds, the longest `Duration`.
- `show_pages_within` makes those checks first. Then it fails with `BadLongestRound` for a longest round of 0 or less, or else for the first page that would have too little time.
- `Destination.areas` fails with `BadDestination` if there's no room for the route number and both lines.
- `Destination.pages` fails with `BadDestination` if there's no room for the route number, or else with `BadStop` for the first stop that has a line taller than the sign.

## Speed
`draw` returns at once if no text has moved. Every page is prepared when it's shown, so memory goes by all of the pages together.

The quickest text is **flat**, with one level for all of its lit dots, as a font's bits have at one brightness. It needs a regular wiring, as real panels have, which `Weave.of` in [parts/weave.stet](parts/weave.stet) defines. Anything else is drawn as **shaded** text, with a level for each lamp. These times are for 192 by 32 lamps, on a server processor with AVX-512.

| Work | Time |
|-|-|
| A refresh of flat text in service, with the caller adding up every byte | 33 ns with 4 planes, and 57 ns with 8, at any run |
| Moving both lines of flat text | 60 ns |
| Moving both lines of shaded text, with 8 planes | 0.5 µs with runs of 8, and 4 µs with runs of 1 |

`send_refresh` is about twice as fast as `send_flash`, and is fastest for flashes of 64, 128, 192 or 256 bytes. To measure your own machine, build bench/service.stet or bench/main.stet as you did the demo.
