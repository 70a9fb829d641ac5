# lampsign

Draws a minibus's route number and its Chinese and English destination straight into the timed bit planes of chained lamp panels. You give it text bitmaps, the panels' zigzag wiring and a power limit. It gives you the bytes to shift out, which rows to light, and for how long. It does no input or output of its own.

## Try it
```sh
stet build demo/main.stet -o out/demo
out/demo         # Plays a sign for 7 seconds, in a true-color terminal of 80 columns.
out/demo 1500    # The same, with a limit of 1,500 mW, so that it's dimmed.
```

## Use it
Add the package to your project with `stet add PATH/TO/lampsign minibus/lampsign`.

```stet
import codec
import minibus/lampsign { Bitmap, Destination, Power, Sign, Wiring }

fn main() {
  // Two panels of 8 by 12 lamps. Each lights every other row at a time, and zigzags in runs of 4.
  wiring = Wiring { panel_width: 8, panel_height: 12, row_groups: 2, run: 4, panels_across: 2 }

  // Two bit planes give the levels 0 to 3.
  var sign = Sign(wiring, 2, Power { lamp_milliwatts: 40, limit_milliwatts: 2000 })
  destination = Destination {
    chinese: Bitmap.from_art(["..#..", "#####", "#.#.#", "#####", "..#.."]),
    english: Bitmap.from_art([
      "8##.###.#..#.###.##8.8#8.#..",
      "#...#...##.#..#..#.#.#.#.#..",
      "#...##..#.##..#..##..###.#..",
      "#...#...#..#..#..#.#.#.#.#..",
      "8##.###.#..#..#..#.#.#.#.###",
    ]),
  }
  sign.show(destination.areas(wiring))

  // A real sign repeats these two calls, with the time since `show`.
  sign.draw(2s)
  sign.send_refresh(flash => {
    Console.print("shift out {codec.hex(flash.bits)}, light group {flash.group} for {flash.ticks}")
  })
}
```

- **A flash** is one row group of one bit plane. Shift out its `bits` in order, highest bit first, then latch them and light its `group` for its `ticks`. You choose how long a tick is. A refresh has a flash for each group and plane.
- **`send_flash`** hands out one flash at a time, for a driver that runs on a timer. You can call `draw` or `show` between any two flashes. The new frame waits for the next refresh.
- **Bitmaps** come from a font's bits (`from_bits`), a byte for each dot (`from_shades`) or strings (`from_art`). `Bitmap.join` sets glyphs in a line.
- **For a layout of your own,** pass `show` a list of `Area`s. An area with a `Scroll` scrolls when its text is too wide, and one without is fixed. See [parts/area.stet](parts/area.stet).
- **`Wiring`** also covers runs that turn back, input from the right and serpentine chains. [parts/wiring.stet](parts/wiring.stet) has a drawing.

## Speed
There's no picture in rows and columns to convert, and `draw` returns at once if no text has moved. There are two ways to draw, which give the same flashes. `show` chooses between them.

- **Flat text** has one level for all of its lit dots, as a font's bits do at one brightness. `show` transposes it into bits in wire order, and `draw` shifts those 512 lamps at a time into a single plane, which every lit digit shares. This needs a regular wiring, as real panels have: runs that divide 64, up to 8 rows to a group, and the rest of `Weave.of` in [parts/weave.stet](parts/weave.stet).
- **Anything else** is kept as a level for each lamp. `draw` copies the runs that have moved, and then dims and transposes 64 lamps at a time.

These times are for 192 by 32 lamps, on a server processor with AVX-512.

| Work | Time |
|-|-|
| A refresh of flat text in service, with the caller adding up every byte | 33 ns with 4 planes, and 57 ns with 8, at any run |
| Moving both lines of flat text | 60 ns |
| Moving both lines of shaded text, with 8 planes | 0.5 µs with runs of 8, and 4 µs with runs of 1 |

Most of a refresh is the caller's own reading, and `send_refresh` is about twice as fast for that as `send_flash`. It's fastest for flashes of 64, 128, 192 or 256 bytes. To measure your own machine, build `bench/service.stet` (a sign in service) or `bench/main.stet` (shaded text) as you did the demo.

## What's proved
- Every lamp has a place of its own on the wire, for any wiring.
- Once a refresh has begun, nothing changes its frame. Its flashes go out once each and in order, and each plane's are twice as long as the last's.
- Given the sum of a frame's levels, the frame is dimmed only if it would exceed the power limit, and the dimmed levels are within the limit. Finding that sum is only tested.
- A scroll's position stays at the start for the pause, and then comes to each column in turn. A position that's kept from an earlier `draw` is right for as long as it's kept. Drawing from that position, noticing when any line has moved, and going round again are only tested.
- A `show` that's refused changes nothing, and `draw` never allocates.

## What's only tested
The tests send the flashes through a model of the panels, with a stopwatch on every lamp, and compare what they see with a plain drawing. They do so for generated wirings, depths, layouts, limits and orders of calls, with both flat and shaded text. That covers:
- that the text is drawn on the right lamps, and scrolls only when it doesn't fit;
- that the planes, whether transposed or shared, give each lamp exactly as many ticks as its final level;
- that dimming reaches every lamp.

Nothing has been tried on real panels. A `Wiring` whose sizes don't divide, or a `Scroll` with no time per column or a negative pause, is checked at run time, and panics when it's built.
