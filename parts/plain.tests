// A plain version of the drawing, a lamp at a time, and sample areas to try it on.
import random
import ./area { Align, Area }
import ./bitmap { Bitmap }
import ./model { Few, Picture, dark_picture }
import ./page { Page }
import ./power { Power }
import ./rect { Rect }
import ./scroll { Motion, Scroll }
import ./wiring { Wiring }

pub fn plain_picture(
  wiring: Wiring,
  depth: Int,
  areas: [Area],
  elapsed: Duration,
  motion: Motion = :looping,
) -> Picture {
  var picture = dark_picture(wiring)
  for area in areas {
    columns = plain_columns(area, elapsed, motion)
    for y in 0..area.rect.height {
      for x in 0..area.rect.width {
        shade = plain_shade(area, columns[x], y)
        fraction = F64(shade) / 255.0 * F64(area.brightness) / 255.0
        var level = (fraction * F64(2.pow(depth) - 1)).round().to_int() else panic("it's finite")
        if shade >= 128 and area.brightness > 0 { level = max(level, 1) }
        picture[area.rect.top + y][area.rect.left + x] += level
      }
    }
  }

  picture
}

// Whose turn it is, and for how long it has been. The turns are played out one by one.
pub fn plain_turn(pages: [Page], elapsed: Duration, longest_round: Duration?) -> (Size, Duration) {
  turns = plain_turn_times(pages, longest_round)
  var page = 0, left = max(elapsed, 0s)
  while left >= turns[page] {
    left -= turns[page]
    page = (page + 1) % pages.size
  }

  (page, left)
}

pub fn plain_turn_times(pages: [Page], longest_round: Duration?) -> List<Duration> {
  turns = pages.map(plain_turn_time)
  longest = longest_round?.micros() else return turns
  round = turns.sum(turn => turn.micros())
  if round <= longest { turns } else { turns.map(turn => turn.micros() * longest / round * 1us) }
}

// The first page that would have no turn, or be turned before a text's end has stood for a step.
pub fn plain_rushed_page(pages: [Page], longest_round: Duration) -> Size? {
  for index, turn in plain_turn_times(pages, longest_round) {
    if turn == 0s { return index }
    for area in pages[index].areas {
      in_view = plain_columns(area, turn - (area.scroll?.time_per_column else 1us), :once)
      if area.text.width * area.text.height > 0 and not in_view.has(area.text.width - 1) {
        return index
      }
    }
  }

  none
}

pub fn plain_turn_time(page: Page) -> Duration {
  var time = page.hold
  for area in page.areas {
    excess = area.text.width - area.rect.width
    if area.scroll is some(scroll) and excess > 0 and area.text.height > 0 {
      pause = scroll.pause.round_up(scroll.time_per_column)
      time = max(time, pause + (excess + 1) * scroll.time_per_column + pause)
    }
  }

  time
}

// How long each lamp is lit in a refresh, and how long the refresh lasts.
pub data Refresh { lit_ticks: Picture, ticks: Int }

pub fn plain_refresh(wiring: Wiring, depth: Int, power: Power, wanted: Picture) -> Refresh {
  ticks = wiring.row_groups * (2.pow(depth) - 1)
  (allowed, needed) = (power.limit_milliwatts * ticks, energy(power, wanted))
  if needed <= allowed { return Refresh { lit_ticks: wanted, ticks } }

  lit_ticks = wanted.map(row => row.map(level => if level == 0 {
    0
  } else {
    max(level * allowed / needed, 1)
  }))

  levels = lit_levels(wanted)
  if levels.size > 1 and lit_levels(lit_ticks) == Set.of([1]) {
    highest = levels.keys().max()
    lifted = wanted.map(row => row.map(level => if level == highest { 2 } else { min(level, 1) }))
    if with_rest(power, lifted, ticks) is some(refresh) { return refresh }
  }

  with_rest(power, lit_ticks, ticks) else Refresh { lit_ticks: dark_picture(wiring), ticks }
}

// Adds the shortest rest that pays for the lamps, if any does.
fn with_rest(power: Power, lit_ticks: Picture, ticks: Int) -> Refresh? {
  spent = energy(power, lit_ticks)
  for rest in 0..=65_535 {
    if spent <= power.limit_milliwatts * (ticks + rest) {
      return Refresh { lit_ticks, ticks: ticks + rest }
    }
  }

  none
}

// Each level that a lit lamp has.
pub fn lit_levels(picture: Picture) -> Set<Int> {
  Set.of(picture.flat_map(row => row.filter(level => level > 0)))
}

// In milliwatt ticks.
pub fn energy(power: Power, picture: Picture) -> Int {
  power.lamp_milliwatts * picture.sum(row => row.sum())
}

// Which column of the text is in each column of the area. A scroll is played out step by step.
fn plain_columns(area: Area, elapsed: Duration, motion: Motion) -> List<Int> {
  spare = area.rect.width - area.text.width
  if spare >= 0 {
    indent = match area.align {
      :left => 0
      :center => spare / 2
      :right => spare
    }

    return List.filled_by(area.rect.width, x => x - indent)
  }

  scroll = area.scroll else panic("only a scrolling area takes text that's too wide")
  var belt = List.filled_by(area.text.width + scroll.gap, column => Int(column)), waited = 0s
  for _ in 0..elapsed / scroll.time_per_column {
    if motion is :once and belt[area.rect.width - 1] == area.text.width - 1 { break }
    if belt[0] == 0 and waited < scroll.pause {
      waited += scroll.time_per_column
    } else {
      first = belt.remove(0)
      belt.push(first)
      waited = 0s
    }
  }

  belt.truncate(area.rect.width)
  belt
}

fn plain_shade(area: Area, column: Int, y: Int) -> u8 {
  text = area.text
  row = y - (area.rect.height - text.height) / 2
  if 0 <= row < text.height and 0 <= column < text.width { text.row(row)[column] } else { 0 }
}

pub data ScrollSample { overhang: u8, slowness: Few, pause: u8, gap: u8 }

pub data TextSample {
  width: u8,
  height: u8,
  seed: u8,
  brightness: u8,
  align: Align,
  scroll: ScrollSample?,
}

// With `one_level`, the dots are lit or dark, and all areas have the same brightness. With
// `own_levels`, each area has its own.
pub type Ink = one_level | own_levels | shades

// Every value of this cuts a sign into four areas that it can show.
pub data Quarters { x: u8, y: u8, texts: [TextSample; 4], ink: Ink }

pub fn Quarters.areas(self, wiring: Wiring) -> List<Area> {
  (width, height) = (wiring.width(), wiring.height())
  (x, y) = (@x % (width + 1), @y % (height + 1))
  [
    @area(0, Rect { left: x, top: y, width: width - x, height: height - y }),
    @area(1, Rect { left: 0, top: 0, width: x, height: y }),
    @area(2, Rect { left: x, top: 0, width: width - x, height: y }),
    @area(3, Rect { left: 0, top: y, width: x, height: height - y }),
  ]
}

fn Quarters.area(self, number: Size, rect: Rect) -> Area {
  area = @texts[number].area(rect)
  text = font_noise(area.text.width, area.text.height, @texts[number].seed)
  match @ink {
    :one_level => Area { ..area, text, brightness: 255 - @texts[0].brightness }
    :own_levels => Area { ..area, text }
    :shades => area
  }
}

// Every value of this gives a page that a sign can show, with up to four areas.
pub data PageSample { quarters: Quarters, left_out: u8, hold: u8 }

pub fn PageSample.page(self, wiring: Wiring) -> Page {
  Page { areas: @quarters.areas(wiring)[@left_out % 5..], hold: 1us + Int(@hold) * 500us }
}

// Small numbers give bright text that nearly fills its area.
fn TextSample.area(self, rect: Rect) -> Area {
  overhang = if @scroll is some(sample) and rect.width > 0 { sample.overhang } else { 0 }
  width = rect.width - @width % (rect.width + 1) + overhang
  height = rect.height - @height % (rect.height + 1)
  scroll = @scroll.map(sample => Scroll {
    time_per_column: sample.slowness * 1ms,
    pause: Int(sample.pause) * 100us,
    gap: sample.gap,
  })

  text = noise(width, height, @seed)
  Area { rect, text, brightness: 255 - @brightness, align: @align, scroll }
}

pub fn noise(width: Size, height: Size, seed: Int) -> Bitmap {
  var rng = random.new(seed)
  shades = List.filled_by(width * height, _ => u8(rng.below(256)))
  Bitmap.from_shades(width, height, shades) catch _ { panic("there's a shade for each dot") }
}

pub fn font_noise(width: Size, height: Size, seed: Int) -> Bitmap {
  var rng = random.new(seed)
  bits = List.filled_by(width.ceil_div(8) * height, _ => u8(rng.below(256)))
  Bitmap.from_bits(width, height, bits) catch _ { panic("there's a bit for each dot") }
}
