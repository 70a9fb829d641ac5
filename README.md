# lampsign

Draws a minibus's route number and its Chinese and English destination straight into the timed bit planes of chained lamp panels. You give it text bitmaps, the panels' zigzag wiring and a power limit. It gives you the bytes to shift out, which rows to light, and for how long. It does no input or output of its own.

## Try it
```sh
stet build demo/main.stet -o out/demo
out/demo         # Plays a destination and a via stop for 10 seconds, in a true-color terminal of 80 columns.
out/demo 1500    # The same, with a limit of 1,500 mW, so that it's dimmed.
```

## Use it
Add the package to your project with `stet add PATH/TO/lampsign minibus/lampsign`.

```stet
import codec
import minibus/lampsign { Bitmap, Destination, Power, Sign, Wiring }

fn main() {
  // Two panels of 8 by 12 lamps. Each lights every other row at a time, and zigzags in runs of 4.
  wiring = Wiring { panel_width: 8, panel_height: 12, row_groups: 2, run: 4, panels_across: 2 }

  // Two bit planes give the levels 0 to 3.
  var sign = Sign(wiring, 2, Power { lamp_milliwatts: 40, limit_milliwatts: 2000 })
  destination = Destination {
    chinese: Bitmap.from_art(["..#..", "#####", "#.#.#", "#####", "..#.."]),
    english: Bitmap.from_art([
      "8##.###.#..#.###.##8.8#8.#..",
      "#...#...##.#..#..#.#.#.#.#..",
      "#...##..#.##..#..##..###.#..",
      "#...#...#..#..#..#.#.#.#.#..",
      "8##.###.#..#..#..#.#.#.#.###",
    ]),
  }
  sign.show(destination.areas(wiring))

  // A real sign repeats these two calls, with the time since `show`.
  sign.draw(2s)
  sign.send_refresh(flash => {
    Console.print("shift out {codec.hex(flash.bits)}, light group {flash.group} for {flash.ticks}")
  })
}
```

- **A flash** is one row group of one bit plane. Shift out its `bits` in order, highest bit first, then latch them and light its `group` for its `ticks`. You choose how long a tick is. A refresh has a flash for each group and plane, and may end with one more, its [rest](#power). Only its last flash has `ends_refresh`.
- **`send_flash`** hands out one flash at a time, for a driver that runs on a timer. You can call `draw`, `show` or `show_pages` between any two flashes. The new frame waits for the next refresh.
- **Bitmaps** come from a font's bits (`from_bits`), a byte for each dot (`from_shades`) or strings (`from_art`). `Bitmap.join` sets glyphs in a line.
- **For a layout of your own,** pass `show` a list of `Area`s. An area with a `Scroll` scrolls when its text is too wide, and one without is fixed. See [parts/area.stet](parts/area.stet).
- **A brightness** goes from 0 to 255. Only 0 puts out a dot whose shade is 128 or more, so a sign with one plane can't be turned down, only off.
- **`Wiring`** also covers runs that turn back, input from the right and serpentine chains. [parts/wiring.stet](parts/wiring.stet) has a drawing.

## Pages
In place of areas, a sign can show pages that take turns, round and round. Use them where the Chinese and the English don't fit one above the other, or to say which way the minibus goes.

```stet
import minibus/lampsign { Bitmap, Destination, Power, Sign, Stop, Wiring }

fn main() {
  wiring = Wiring { panel_width: 8, panel_height: 2, row_groups: 2, run: 8 }
  var sign = Sign(wiring, 1, Power { lamp_milliwatts: 10, limit_milliwatts: 1000 })
  destination = Destination {
    route: Bitmap.from_art(["#", "#"]),
    chinese: Bitmap.from_art(["#####", "#.#.#"]),
    english: Bitmap.from_art(["###"]),
  }

  // The destination's lines need a page each, and the via stop's share one. Each is held for 2 s.
  via = Stop { chinese: Bitmap.from_art(["#"]), english: Bitmap.from_art(["##.##"]) }
  sign.show_pages(destination.pages(wiring, [via], 2s))

  // Draw and send as before, with the time since `show_pages`.
  sign.draw(5s)
  if sign.page() is some(page) and sign.round_time() is some(round) {
    Console.print("page {page}, in a round of {round}")  // page 2, in a round of 6s
  }
}
```

- **A `Page`** has `areas`, or none if it's dark, and a `hold`, which is 3 seconds unless given. For a layout of your own, pass `show_pages` a list of them. `show` and `show_pages` each replace whatever was there.
- **Text that's too wide scrolls once** in each turn, and stops with its last column at the area's right edge. Its gap plays no part.
- **A turn lasts for the hold, or for as long as its slowest text needs.** That's 2 × P + E + 1 times its `time_per_column`, where P is its pause in such steps, rounded up, and E is how many columns too wide it is. So its end stands as long as its start did.
- **The frame depends only on the time that you pass to `draw`.** A clock that jumps, or a caller that seldom draws, can pass over a page.
- **`page()`** is the page that the newest frame is of, counting from 0, and **`round_time()`** is how long a whole round lasts. Both are none unless pages are showing.
- **`show_pages` checks every page first.** It fails with `BadPages` for an empty list, for the first page with a hold of 0 or less or a bad area, or for a round that's longer than a `Duration` can be. Then nothing changes.
- **`Destination.pages`** lays out the destination, which is stop 0, and then each via stop. A stop gets one page if its lines fit one above the other, and otherwise two, Chinese and then English. Of those two, the page of a blank line is left out, but the Chinese's stays if both are blank. A line is blank if it has no shade above 0, whatever the brightness. All pages have the destination's route number, brightness and scroll. It fails with `BadDestination` for the route number, or else with `BadStop` for the first stop that has a line taller than the sign.

### A longest round
With many via stops, the destination can be slow to come round. To say how long a round may last, call `show_pages_within` in place of `show_pages`. In the example above:

```stet
sign.show_pages_within(destination.pages(wiring, [via], 2s), 4.5s)  // Each turn is now 1.5 s.
```

- **Pages that are already within it** are shown just as `show_pages` shows them. They're never stretched.
- **Otherwise every turn is shortened in proportion.** It's multiplied by the longest round, divided by the full round, and rounded down to a microsecond. `round_time()` is the sum of those turns, so it can be a little under.
- **Text keeps its pause and its pace,** so what a scrolling page loses is time for which its end stands. Its turn has to last at least P + E + 1 steps, so that the end stands for one whole step. Near that limit the end is gone too soon to be read, so leave some room, or give the text a shorter pause or a quicker scroll. A page that stands still only needs a turn above 0.
- **It fails with `BadPages` first,** just when `show_pages` would. Then it fails with `BadLongestRound`: `not_above_zero` for a longest round of 0 or less, or else `too_little_time` for the first page whose turn would be 0, or too short for its text. Then nothing changes.
- **It's for those pages only,** and is forgotten when anything else is shown.

All else that's said here of `show_pages` is true of `show_pages_within` too.

### Changing the brightness
To follow a light sensor, show the same pages again at the new brightness, and **keep the earlier clock**. The frame depends only on the time that you pass to `draw`, so the sign keeps its page, and its place in any scroll. In the first example of pages:

```stet
sign.show_pages(Destination { ..destination, brightness: 128 }.pages(wiring, [via], 2s))
sign.draw(5.5s)  // This is the time since the first `show_pages`, so it's still page 2.
```

- **Draw before you send again.** `show_pages` itself draws the start of page 0, which a refresh that began before your `draw` would show.
- **If you gave a longest round,** give the same one again.
- **Count from 0 again when the text changes,** so that a new destination begins with its first page.

## Power
The limit is on the lamps' mean power over one refresh. A frame that would be over it is dimmed, and `is_dimmed` is set. Each lamp gets its share of the limit, rounded down, but a lit lamp keeps at least level 1.

**Text stays above a lit background.** If dimming would bring every lit lamp to level 1, though they didn't all want the same level, those that wanted the frame's highest level get level 2. If no rest can pay for that, they stay at level 1. Other shades can still merge: all of the lower ones are then at level 1, and milder dimming can give two close shades the same level.

**A rest** pays for the lamps that get more than their share. If the dimmed frame is still over the limit, each of its refreshes ends with one more flash, of the usual size, for group 0 and with every bit 0. Its `ticks` are the fewest that bring the mean within the limit. Send it like any other flash.

- **A rest is at most 65,535 ticks.** A frame that would need more, or that no rest could pay for, as under a limit of 0, is wholly dark and has no rest.
- **A long rest slows the refresh, and can make the sign flicker.** A sign with one plane that wants ten times its limit refreshes at about a tenth of its usual rate.

**If you're sizing a supply, the peak isn't limited.** Dimming and rests only lower the part of the time for which lamps are lit. A flash still draws `lamp_milliwatts` for each lamp that it lights, up to a whole row group, and that peak can last for many flashes in a row. Under a limit of 15 W, text that wants 30.7 W draws all of that for nearly half of each refresh.

## Speed
There's no picture in rows and columns to convert, and `draw` returns at once if no text has moved. There are two ways to draw, which give the same flashes. `show` chooses between them, and `show_pages` does so for each page. It prepares every page at once, so memory goes by all of them together.

- **Flat text** has one level for all of its lit dots, as a font's bits do at one brightness. `show` transposes it into bits in wire order, and `draw` shifts those 512 lamps at a time into a single plane, which every lit digit shares. This needs a regular wiring, as real panels have: runs that divide 64, up to 8 rows to a group, and the rest of `Weave.of` in [parts/weave.stet](parts/weave.stet).
- **Anything else** is kept as a level for each lamp. `draw` copies the runs that have moved, and then dims and transposes 64 lamps at a time.

These times are for 192 by 32 lamps, on a server processor with AVX-512.

| Work | Time |
|-|-|
| A refresh of flat text in service, with the caller adding up every byte | 33 ns with 4 planes, and 57 ns with 8, at any run |
| Moving both lines of flat text | 60 ns |
| Moving both lines of shaded text, with 8 planes | 0.5 µs with runs of 8, and 4 µs with runs of 1 |

Most of a refresh is the caller's own reading, and `send_refresh` is about twice as fast for that as `send_flash`. It's fastest for flashes of 64, 128, 192 or 256 bytes. To measure your own machine, build `bench/service.stet` (a sign in service) or `bench/main.stet` (shaded text) as you did the demo.

## What's proved
These hold for any wiring, depth, text and order of calls, with plain areas or with pages, as far as [the proofs go](#where-the-proofs-stop). [parts/ideal.stet](parts/ideal.stet) and `Area.shade_at` say what each lamp should show. The claims on `Sign` say that it's drawn, and those in [proved.stet](proved.stet) say that a driver is sent it.

- **Drawing.** After `show`, `show_pages` or `draw`, each lamp shows the dot that belongs on it at that moment, and every other lamp is dark. Before any dimming, its level is the dot's shade times its area's brightness, rounded to the nearest level that the planes can show. But a shade of 128 or more has at least level 1 at any brightness above 0, so turning the sign down doesn't turn it off.
- **Wiring.** Every lamp has a place of its own on the wire.
- **Lit time.** In one refresh, each lamp is lit for exactly as many ticks as its level, after any dimming.
- **Power.** No refresh's mean power is over the limit, counting all of its ticks. A frame is dimmed just when it would otherwise be over, and `is_dimmed` says so. Each level is then multiplied by the limit, divided by the power that the frame wanted, and rounded down, but a lit lamp keeps at least level 1. If that would leave lamps that wanted different levels all at level 1, those that wanted the highest get level 2, just when a rest can pay for it.
- **Rests.** A frame has a rest only if it's still over the limit once it's dimmed. The rest is a dark flash for group 0 that ends the refresh, and is the shortest that brings it within the limit. If 65,535 ticks are too few, the whole frame is dark instead, with no rest. That's the only time that dimming puts a lamp out.
- **Scrolling.** Text that fits stands still. Text that doesn't waits for its pause. In a plain area it then brings each column to the left edge in turn, and goes round again. On a page it moves until its last column is at the right edge, and stays. None is cropped.
- **Pages.** A frame shows just the page whose turn it is, timed from that turn's start, and `page` says which. In every round, every page has the whole of its turn, and each dot of its text is in view at some moment of it. If the text scrolls, each dot stays for at least one whole step, so draws at most a step apart show every column. Unless it's shortened, a turn lasts for its hold, or for as long as its slowest text needs if that's more. `round_time` is the sum of the turns.
- **A longest round.** No round lasts longer than the one that was given. Pages that are within it keep their turns, and others are shortened in proportion, with every dot still coming into view. `show_pages_within` refuses just what [A longest round](#a-longest-round) says, in that order, names the first page with too little time, and then changes nothing.
- **Refreshes.** A refresh begins with the newest frame, and no call changes that frame or its rest, or ends the refresh early. `send` is given its flashes once each and in order, with the right bits, group and ticks. If `send` fails, the refresh doesn't move on past that flash.
- **Refusals.** `show` refuses just the areas that overlap, reach beyond the sign or have no room for their text, and then changes nothing. It names the first such area, and a problem that it has. `show_pages` refuses just the lists that [Pages](#pages) says, names the first bad page, and then changes nothing. Neither refuses the areas that a `Destination` laid out for the sign's wiring.
- **Destinations.** `Destination.areas` fixes the route number at the left. The Chinese goes above the English, in all of the columns beyond the route number's gap. `Destination.pages` gives each stop, in order, one such page if its lines fit, and otherwise a page for each line that isn't blank, or just the Chinese's if both are. It refuses just a route number that has no room, or else the first stop that's too tall. The brightness, scroll and hold are those that were asked for.
- **Bitmaps** from `from_bits` and `from_shades` have the dots that they were given.
- `draw` never allocates, even when a page turns.

### Where the proofs stop
- **Being in view doesn't mean being seen.** The proofs say what `draw` would show, and it's up to you to draw and refresh at least once a step. A longest round can leave a page that stands still just one microsecond, so it can be missed in every round.
- **A dot with a shade below 128 can round to level 0,** with no dimming at all. With one plane, it always does.
- **Lit time and power count each flash once, for just its ticks.** They don't cover a driver that leaves the lamps on for longer, or that lights a flash, fails, and then lights it again.
- The proofs cover the calls that return. That no call panics is only tested. A sign or a text that's too large for memory isn't refused.
- Sending is proved for the sample drivers in this project, including ones that fail, and not for every `send` that you could write.
- The proofs take the panels to be wired as [parts/wiring.stet](parts/wiring.stet) describes. Nothing has been tried on real ones.

## What's only tested
- That the description of the wiring, including the sign's width and height, agrees with a separate model of the panels, which follows the wire a lamp at a time.
- The dots that `Bitmap.from_art` and `Bitmap.join` give.
- That pages keep their place when they're shown again at another brightness.
- Which reason `Destination.areas` gives when it refuses a destination.

The tests also send the flashes through that model, with a stopwatch on every lamp, and compare what they see with a plain drawing. They do so for generated wirings, depths, layouts, pages, limits and orders of calls, with refusals and failed sends among them.

A `Wiring` whose sizes don't divide, or a `Scroll` with no time per column or a negative pause, is checked at run time, and panics when it's built.
