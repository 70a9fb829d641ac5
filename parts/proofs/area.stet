part of area

// Whether every dot that isn't dark has this level.
internal spec fn Area.has_level(self, depth: Depth, level: u8?) -> Bool {
  every x in 0..@text.width {
    every y in 0..@text.height {
      @text.shade(x, y) == 0 or level == dot_level(@text.shade(x, y), @brightness, depth)
    }
  }
}

// What a canvas holds for a dot of this shade.
internal spec fn Area.ink(self, sheet: Sheet, depth: Depth, shade: u8) -> Int {
  if sheet.is_packed { Int(shade != 0) } else { dot_level(shade, @brightness, depth) }
}

// Whether a pattern has the area's window, and its text at each offset.
internal spec fn Area.is_cut_as<P: Pattern>(self, pattern: P, sheet: Sheet, depth: Depth) -> Bool {
  if not @fits(sheet.wiring) { return false }
  (window, lap) = (@window(), @stored_lap())
  pattern.sheet() == sheet
    and pattern.window() == window
    and every offset in 0..(if @moves() { lap } else { 1 }) {
      every x in window.left..window.right() {
        every y in window.top..window.bottom() {
          shade = @text.looped_shade(lap, x - window.left + offset, y - window.top)
          pattern.value(offset, x, y) == @ink(sheet, depth, shade)
        }
      }
    }
}

internal spec fn Area.offset_at(self, motion: Motion, moment: Int) -> Int {
  if @scroll is some(scroll) and @moves() {
    motion.offset_at(scroll, @offsets(motion), moment)
  } else {
    0
  }
}

internal spec fn Area.stored_offset_at(self, motion: Motion, moment: Int) -> Int {
  @shortcut().stored_offset(Columns(@offset_at(motion, moment)))
}

// At a moment's offset, a pattern has all of the area's text where it then belongs.
pub proof fn a_pattern_shows_its_area<P: Pattern>(
  area: Area,
  pattern: P,
  sheet: Sheet,
  depth: Depth,
  motion: Motion,
  moment: Int,
  x: Int,
  y: Int,
) {
  require area.is_cut_as(pattern, sheet, depth)

  spec ink = area.ink(sheet, depth, area.shade_at(moment, x, y, motion))

  claim if pattern.window().has(x, y) {
    area.rect.has(x, y) and ink == pattern.value(area.stored_offset_at(motion, moment), x, y)
  } else {
    not area.rect.has(x, y) or ink == 0
  }

  if area.moves() and area.rect.has(x, y) {
    (column, lap) = (x - area.rect.left + area.offset_at(motion, moment), area.lap())
    prove column % lap == if column < lap { column } else { column - lap }
  }
}

proof fn levels_keep_their_order(low: u8, high: u8, brightness: u8, depth: Depth) {
  claim every shade: u8 {
    if low <= shade <= high {
      dot_level(low, brightness, depth)
        <= dot_level(shade, brightness, depth)
        <= dot_level(high, brightness, depth)
    }
  }
}

pub proof fn a_dot_has_the_level(
  area: Area,
  depth: Depth,
  level: u8,
  motion: Motion,
  moment: Int,
  x: Int,
  y: Int,
) {
  require area.has_level(depth, level)

  spec shade = area.shade_at(moment, x, y, motion)

  claim dot_level(shade, area.brightness, depth) == if shade == 0 { 0 } else { level }
}
