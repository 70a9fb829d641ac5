// Plays a minibus sign in the terminal, which stands in for the panels. The picture is made only
// from the flashes that real panels would be sent.

import lampsign { Destination, Flash, Power, Sign, Stop, Wiring }
import ./font

// Four panels make a sign of 80 by 24 lamps.
const wiring = Wiring {
  panel_width: 40,
  panel_height: 12,
  row_groups: 4,
  run: 8,
  runs: :back_and_forth,
  panels_across: 2,
  panels_down: 2,
  chain: :serpentine,
}

const lamp_milliwatts = 40
const play_time = 10s

fn main() -> u8 {
  limit_milliwatts = limit_from(Env.args()) else {
    Log.line("usage: demo [POWER LIMIT IN MILLIWATTS]")
    return 2
  }

  var sign = sheung_shui(limit_milliwatts)
  start = Clock.monotonic()
  loop {
    elapsed = Clock.monotonic() - start
    sign.draw(elapsed)
    lines = watch(edit sign).lines(sign.is_dimmed)
    for line in lines { Console.print(line) }
    if elapsed >= play_time { return 0 }

    _ = Timer.sleep(15ms)
    Console.print("\u{1b}[{lines.size + 1}A")
  }
}

fn limit_from(args: [Setting]) -> u32? {
  match args {
    [] => 10_000
    [limit] => u32.of(try limit.to_int())
    else => none
  }
}

fn sheung_shui(limit_milliwatts: u32) -> Sign {
  destination = Destination {
    route: font.route("59A"),
    chinese: font.chinese("上水站"),
    english: font.english("SHEUNG SHUI STATION"),
  }

  via = Stop { chinese: font.chinese("太和"), english: font.english("VIA TAI WO") }
  var sign = Sign(wiring, 8, Power { lamp_milliwatts, limit_milliwatts })
  sign.show_pages(destination.pages(wiring, [via]))
  sign
}

// What an eye sees of one refresh: how long each lamp is lit, by row and column.
data Exposure { lit_ticks: List<List<Int>>, ticks: Int = 0 }

fn watch(edit sign: Sign) -> Exposure {
  var exposure = Exposure {
    lit_ticks: List.filled(wiring.height(), List.filled(wiring.width(), 0)),
  }

  sign.send_refresh(flash => exposure.add(flash))
  exposure
}

fn Exposure.add(edit self, flash: Flash) {
  @ticks += flash.ticks
  for y in 0..wiring.height() {
    for x in 0..wiring.width() {
      // The bit that's sent last stops nearest to the input.
      place = wiring.place_of(x, y)
      bit = (flash.bits[flash.bits.size - 1 - place.position / 8] >> (place.position % 8)) & 1
      if place.group == flash.group and bit == 1 { @lit_ticks[y][x] += flash.ticks }
    }
  }
}

fn Exposure.milliwatts(self) -> Int { lamp_milliwatts * @lit_ticks.sum(row => row.sum()) / @ticks }

// Each character shows two lamps, one above the other.
fn Exposure.lines(self, is_dimmed: Bool) -> List<Text> {
  var lines = List<Text>()
  for y in 0..wiring.height() by 2 {
    var line = Text()
    for x in 0..wiring.width() {
      line += "\u{1b}[38;2;{amber(@lit_ticks[y][x])};48;2;{amber(@lit_ticks[y + 1][x])}m▀"
    }

    lines.push(line + "\u{1b}[0m")
  }

  lines.push("{@milliwatts()} mW{if is_dimmed { ", dimmed" } else { "" }}\u{1b}[K")
  lines
}

// Red, green and blue for a level. A screen's numbers go by about the square root of its light.
fn amber(level: Int) -> Text {
  red = max((255 * level).isqrt(), 24)
  "{red};{red * 2 / 3};0"
}
