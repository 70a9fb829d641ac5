// Describes, for claims and proofs, how the wire goes through one row group of one row of panels.
//
// The wire is taken to go on for ever in both directions, as it does in a stencil. `along` counts
// columns from the input, `turn` counts the runs of a zigzag, and a position counts lamps.

pub spec data Zigzag { run: Int, rows: Int, turns_back: Bool } where run > 0, rows > 0

pub spec fn Zigzag.position(self, turn: Int, along: Int) -> Int {
  opaque

  (along.floor_div(@run) * @rows + turn) * @run + @in_run(turn, along.floor_mod(@run))
}

pub spec fn Zigzag.turn_at(self, position: Int) -> Int {
  opaque

  claim 0 <= result < @rows

  position.floor_div(@run).floor_mod(@rows)
}

pub spec fn Zigzag.along_at(self, position: Int) -> Int {
  opaque

  zigzags = position.floor_div(@run).floor_div(@rows)
  zigzags * @run + @in_run(@turn_at(position), position.floor_mod(@run))
}

pub spec fn Zigzag.in_run(self, turn: Int, index: Int) -> Int {
  if @turns_back and turn % 2 == 1 { @run - 1 - index } else { index }
}

// Whether any run leads back toward the input.
pub spec fn Zigzag.alternates(self) -> Bool { @turns_back and @run > 1 and @rows > 1 }

// Whether a stencil can follow it.
pub spec fn Zigzag.is_regular(self) -> Bool {
  @run is 1 | 2 | 4 | 8 | 16 | 32 | 64
    and @rows <= 8
    and (@run == 1 or @run * @rows % 8 == 0)
    and (not @alternates() or @rows % 2 == 0)
}

pub proof fn divides_into(number: Int, divisor: Int, quotient: Int, remainder: Int) {
  require 0 <= remainder < divisor, number == quotient * divisor + remainder

  claim number.floor_div(divisor) == quotient and number.floor_mod(divisor) == remainder
}

pub proof fn position_tells_the_lamp(zigzag: Zigzag, turn: Int, along: Int) {
  require 0 <= turn < zigzag.rows

  spec position = zigzag.position(turn, along)

  claim zigzag.turn_at(position) == turn and zigzag.along_at(position) == along

  zigzags = along.floor_div(zigzag.run)
  runs = zigzags * zigzag.rows + turn
  divides_into(position, zigzag.run, runs, zigzag.in_run(turn, along.floor_mod(zigzag.run)))
}

pub proof fn every_position_has_a_lamp(zigzag: Zigzag, position: Int) {
  claim zigzag.position(zigzag.turn_at(position), zigzag.along_at(position)) == position
}

// Whole zigzags have all of their columns' lamps and no others, and the wire repeats after them.
pub proof fn whole_zigzags(zigzag: Zigzag, turn: Int, along: Int, columns: Int) {
  require 0 <= turn < zigzag.rows, columns.floor_mod(zigzag.run) == 0

  spec position = zigzag.position(turn, along)

  claim (along < 0) == (position < 0)
  claim (along < columns) == (position < columns * zigzag.rows)
  claim zigzag.position(turn, along + columns) == position + columns * zigzag.rows

  (zigzags, more) = (along.floor_div(zigzag.run), columns.floor_div(zigzag.run))
  divides_into(along + columns, zigzag.run, zigzags + more, along.floor_mod(zigzag.run))
}

// The same, starting from a position.
pub proof fn the_wire_repeats(zigzag: Zigzag, position: Int, columns: Int) {
  require columns.floor_mod(zigzag.run) == 0

  spec along = zigzag.along_at(position)
  spec later = position + columns * zigzag.rows

  claim (along < 0) == (position < 0) and (along < columns) == (position < columns * zigzag.rows)
  claim zigzag.turn_at(later) == zigzag.turn_at(position)
    and zigzag.along_at(later) == along + columns

  every_position_has_a_lamp(zigzag, position)
  whole_zigzags(zigzag, zigzag.turn_at(position), along, columns)
  position_tells_the_lamp(zigzag, zigzag.turn_at(position), along + columns)
}

pub proof fn tiles_are_whole_zigzags(zigzag: Zigzag, tiles: Int) {
  require zigzag.is_regular()

  claim (64 * tiles).floor_mod(zigzag.run) == 0
}
