part of band

pub spec fn Band.has_row(self, wiring: Wiring, y: Int) -> Bool {
  opaque

  claim if result { @top <= y < @bottom }

  @top <= y < @bottom and (y - @top) % wiring.row_groups == 0
}

// Whether its rows are in the window and in one row of panels, and its wire ends where theirs does.
pub spec fn Band.is_of(self, wiring: Wiring, window: Rect) -> Bool {
  window.top <= @top < @bottom <= window.bottom() and @is_wired(wiring)
}

pub spec fn Band.is_wired(self, wiring: Wiring) -> Bool {
  opaque

  claim if result { @top < @bottom <= wiring.height() and @has_row(wiring, @top) }

  if not @top < @bottom <= wiring.height() { return false }
  course = wiring.course_of(@top)
  @bottom <= (course.panel_row + 1) * wiring.panel_height
    and @is_mirrored == course.is_mirrored
    and 8 * @end_byte
      == 8 * (course.group + 1) * wiring.flash_bytes() - course.panel_row * wiring.band_lamps()
    and (8 * @end_byte).floor_mod(wiring.run * wiring.rows_per_group()) == 0
}

// The column and row that a slot would have, if the band went on past both of the sign's edges.
pub spec fn Band.lamp_in(self, wiring: Wiring, slot: Int) -> (Int, Int) {
  opaque

  if @top >= wiring.height() { return (0, 0) }
  (course, position) = (wiring.course_of(@top), from_the_end(@end_byte, slot))
  x = wiring.along(@is_mirrored, wiring.zigzag().along_at(position))
  (x, wiring.row_with(course.panel_row, course.group, wiring.zigzag().turn_at(position)))
}

pub spec fn Band.has_slot(self, wiring: Wiring, window: Rect, slot: Int) -> Bool {
  (x, y) = @lamp_in(wiring, slot)
  window.left <= x < window.right() and @has_row(wiring, y)
}

// Whether these are whole tiles of the band, from column `left` on.
pub spec fn Band.has_tiles(self, wiring: Wiring, tiles: Tiles, left: Int) -> Bool {
  opaque

  rows = wiring.rows_per_group()
  reach = if @is_mirrored { wiring.width() - left } else { left + tiles.width }
  reach.floor_mod(64) == 0
    and tiles.width % 64 == 0
    and 8 * tiles.size == tiles.width * rows
    and 8 * (@end_byte - tiles.first_byte) == reach * rows
}

// The first row from `first` on that's in the same group as row y.
spec fn top_of(wiring: Wiring, first: Int, y: Int) -> Int {
  opaque

  claim if first <= y { first <= result <= y and result < first + wiring.row_groups }

  first + (y - first).floor_mod(wiring.row_groups)
}

proof fn a_band_is_made(wiring: Wiring, window: Rect, first: Size, band: Band) {
  require wiring.band_lamps() % 8 == 0, band.top < first + wiring.row_groups
  require window.top <= first <= band.top < band.bottom <= window.bottom() <= wiring.height()

  spec course = wiring.course_of(band.top)

  require band.bottom <= (first / wiring.panel_height + 1) * wiring.panel_height,
    band.is_mirrored == course.is_mirrored
  require band.end_byte
    == (course.group + 1) * wiring.flash_bytes() - course.panel_row * (wiring.band_lamps() / 8)

  claim band.is_of(wiring, window)
  claim every y in window.top..window.bottom() {
    band.has_row(wiring, y) == (first <= y < band.bottom and top_of(wiring, first, y) == band.top)
  }

  divides_into(
    band.top,
    wiring.panel_height,
    first / wiring.panel_height,
    band.top - first / wiring.panel_height * wiring.panel_height,
  )
  runs_divide_the_width(wiring)
  prove 8 * wiring.flash_bytes() == wiring.panels_down * wiring.band_lamps()
  prove wiring.band_lamps() == wiring.width() / wiring.run * wiring.run * wiring.rows_per_group()
}

// A band's rows differ only in their turns, and it has none between one and the next of its group.
pub proof fn rows_share_a_course(wiring: Wiring, band: Band, y: Size) {
  require band.is_wired(wiring), band.has_row(wiring, y)

  spec course = wiring.course_of(y)
  spec first = wiring.course_of(band.top)

  claim course.group == first.group
    and course.panel_row == first.panel_row
    and course.is_mirrored == band.is_mirrored
  claim y + wiring.row_groups >= band.bottom or band.has_row(wiring, y + wiring.row_groups)
  claim every other in y + 1..y + wiring.row_groups { not band.has_row(wiring, other) }

  (height, groups) = (wiring.panel_height, wiring.row_groups)
  (row, steps) = (band.top % height, (y - band.top) / groups)
  divides_into(y, height, band.top / height, row + y - band.top)
  divides_into(y % height, groups, row / groups + steps, row % groups)
  divides_into(
    height - 1 - y % height,
    groups,
    (height - 1 - row) / groups - steps,
    (height - 1 - row) % groups,
  )
}

pub proof fn a_band_has_its_lamps(wiring: Wiring, band: Band, x: Int, y: Size) {
  require band.is_wired(wiring), band.has_row(wiring, y)

  spec along = wiring.along(band.is_mirrored, x)
  spec position = wiring.zigzag().position(wiring.course_of(y).turn, along)

  claim wiring.slot(x, y) == from_the_end(band.end_byte, position)
  claim band.lamp_in(wiring, wiring.slot(x, y)) == (x, y)

  rows_share_a_course(wiring, band, y)
  position_tells_the_lamp(wiring.zigzag(), wiring.course_of(y).turn, along)
}

pub proof fn a_turn_tells_the_row(wiring: Wiring, band: Band, slot: Int, y: Size) {
  require band.is_wired(wiring), band.has_row(wiring, y)

  spec lamp = band.lamp_in(wiring, slot)
  spec position = from_the_end(band.end_byte, slot)

  claim (lamp.1 == y) == (wiring.zigzag().turn_at(position) == wiring.course_of(y).turn)
  claim if lamp.1 == y { wiring.slot(lamp.0, y) == slot }

  rows_share_a_course(wiring, band, y)
  prove (lamp.1 == y) == (wiring.zigzag().turn_at(position) == wiring.course_of(y).turn)
  every_position_has_a_lamp(wiring.zigzag(), position)
  a_band_has_its_lamps(wiring, band, lamp.0, y)
}

// The wire goes through some whole tiles just as it would if they were all that there is.
pub proof fn tiles_stand_alone(wiring: Wiring, band: Band, tiles: Tiles, left: Int, bit: Int) {
  require wiring.zigzag().is_regular(), band.is_wired(wiring), band.has_tiles(wiring, tiles, left)

  spec zigzag = wiring.zigzag()
  spec slot = 8 * tiles.first_byte + bit
  spec position = from_the_end(tiles.size, bit)
  spec column = band.lamp_in(wiring, slot).0 - left

  claim zigzag.turn_at(position) == zigzag.turn_at(from_the_end(band.end_byte, slot))
  claim zigzag.along_at(position)
    == if band.is_mirrored { tiles.width - 1 - column } else { column }
  claim (0 <= column < tiles.width) == (0 <= bit < 8 * tiles.size)

  nearer = if band.is_mirrored { wiring.width() - left - tiles.width } else { left }
  prove 8 * (band.end_byte - tiles.first_byte - tiles.size) == nearer * zigzag.rows
  the_wire_repeats(zigzag, position, nearer)
  the_wire_repeats(zigzag, position, tiles.width)
}
