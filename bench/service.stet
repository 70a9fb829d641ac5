// Runs a minibus sign as it's run in service, and times it for each wiring and depth.
//
// The sign is drawn and sent 400 times in each second of its own time, and is given a new
// destination every 30 seconds. The only argument is how many hours of that each setup gets.

import lampsign { Bitmap, Depth, Destination, Power, Sign, Wiring }
import random

const refresh_time = 2500us
const destination_time = 30s
const lamp_milliwatts = 40

// This dims about half of the frames.
const power = Power { lamp_milliwatts, limit_milliwatts: 20_400 }

const plain = Wiring {
  panel_width: 64,
  panel_height: 16,
  row_groups: 4,
  run: 8,
  panels_across: 3,
  panels_down: 2,
}

const serpentine = Wiring { ..plain, runs: :back_and_forth, chain: :serpentine }

// Glyphs of one size, each with its rows padded to whole bytes.
data Font { width: Size, height: Size, glyphs: List<List<u8>> }
data Fonts { route: Font, chinese: Font, english: Font }

// A destination's text, as the numbers of its glyphs.
data Words { route: List<u8>, chinese: List<u8>, english: List<u8> }

data Tally { refreshes: Int = 0, dimmed: Int = 0, checksum: u64 = 0 }

fn main() -> u8 {
  hours = hours_from(Env.args()) else {
    Log.line("usage: service [HOURS]")
    return 2
  }

  var rng = random.new(1)
  fonts = Fonts {
    route: Font(12, 28, edit rng),
    chinese: Font(20, 20, edit rng),
    english: Font(6, 10, edit rng),
  }

  timetable = List.filled_by(40, _ => Words {
    route: any_glyphs(3, edit rng),
    chinese: any_glyphs(5 + rng.below(16), edit rng),
    english: any_glyphs(20 + rng.below(131), edit rng),
  })

  for run in [1, 4, 8, 64] {
    for (name, wiring) in [("plain", plain), ("serpentine", serpentine)] {
      for depth in [4, 8] {
        start = Clock.monotonic()
        tally = serve(Wiring { ..wiring, run }, depth, fonts, timetable, hours * 1h)
        nanoseconds = 1000.0 * F64((Clock.monotonic() - start).micros()) / F64(tally.refreshes)
        setup = "runs of {run}, {name}, {depth} planes"
        Log.line("{setup}: {nanoseconds.to_fixed(1)} ns a refresh")
        Console.print("{setup}: {100 * tally.dimmed / tally.refreshes}% dimmed, {tally.checksum}")
      }
    }
  }

  0
}

fn hours_from(args: [Setting]) -> Int? {
  match args {
    [] => 2
    [hours] if hours.to_int() is some(count) and count > 0 => count
    else => none
  }
}

fn serve(wiring: Wiring, depth: Depth, fonts: Fonts, timetable: [Words], time: Duration) -> Tally {
  var sign = Sign(wiring, depth, power), tally = Tally {}
  for turn in 0..time / destination_time {
    sign.show(fonts.destination(timetable[turn % timetable.size]).areas(wiring))
    for refresh in 0..destination_time / refresh_time {
      sign.draw(refresh * refresh_time)
      sign.send_refresh(flash => {
        var sum = u32(0)
        for byte in flash.bits { sum +%= byte }
        tally.checksum = tally.checksum *% 31 +% u64(sum) +% u64(flash.ticks + flash.group)
      })

      tally.refreshes += 1
      tally.dimmed += Int(sign.is_dimmed)
    }
  }

  tally
}

fn Fonts.destination(self, words: Words) -> Destination {
  Destination {
    route: @route.line(words.route),
    chinese: @chinese.line(words.chinese),
    english: @english.line(words.english),
  }
}

const glyphs_per_font = 32

// About three dots in eight are lit.
fn Font.new(width: Size, height: Size, edit rng: random.Rng) -> Font {
  glyphs = List.filled_by(glyphs_per_font, _ => {
    List.filled_by(width.ceil_div(8) * height, _ => {
      u8(rng.below(256) & (rng.below(256) | rng.below(256)))
    })
  })

  Font { width, height, glyphs }
}

fn Font.line(self, numbers: [u8]) -> Bitmap {
  Bitmap.join(numbers.map(number => Bitmap.from_bits(@width, @height, @glyphs[number])), 0)
}

fn any_glyphs(count: Size, edit rng: random.Rng) -> List<u8> {
  List.filled_by(count, _ => u8(rng.below(glyphs_per_font)))
}
