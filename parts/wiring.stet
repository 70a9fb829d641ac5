// Describes how a sign's panels are wired, and finds each lamp's place on the wire.
//
// The panels form one long shift register. It holds a bit for each lamp of one row group, which is
// the set of rows that are lit together. Inside a panel, the wire zigzags among those rows. This is
// a panel of 8 by 4 lamps, with 2 row groups and runs of 4. The numbers count from the input:
//
//   group 0    0  1  2  3    8  9 10 11
//   group 1    0  1  2  3    8  9 10 11
//   group 0    4  5  6  7   12 13 14 15
//   group 1    4  5  6  7   12 13 14 15

import ./rect { Rect }
import ./zigzag { Zigzag, divides_into, position_tells_the_lamp, whole_zigzags }

part slots, proofs/wiring

pub type Count = Int where 1 <= it <= 0xffff

// The row of a group on which each zigzag begins.
pub type FirstRow = top | bottom

// With `same_way`, every run leads away from the input. With `back_and_forth`, the second, fourth…
// runs of each zigzag lead back toward it.
pub type Runs = same_way | back_and_forth

// The side of the top row of panels at which the data goes in, as seen from the front.
pub type Side = left | right

// With `row_by_row`, each row of panels begins at the input's side. With `serpentine`, the second,
// fourth… rows are mounted upside down, so that the cable turns back at the end of each row.
pub type Chain = row_by_row | serpentine

pub data Wiring {
  panel_width: Count,
  panel_height: Count,

  // This is 4 for a "1/4 scan" panel, whose group 1 has the rows 1, 5, 9 and so on.
  row_groups: Count,

  // How many lamps the wire passes in one row before it jumps to the group's next row.
  run: Count,
  first_row: FirstRow = :top,
  runs: Runs = :same_way,
  panels_across: Count = 1,
  panels_down: Count = 1,
  input: Side = :left,
  chain: Chain = :row_by_row,
}
  where panel_height % row_groups == 0, "row_groups has to divide panel_height",
    panel_width % run == 0, "run has to divide panel_width"

// A lamp's row group, and how many of that group's lamps lie between it and the input.
pub data Place { group: Size, position: Size }

// The sign's width in lamps.
pub fn Wiring.width(self) -> Size { @panel_width * @panels_across }

// The sign's height in lamps.
pub fn Wiring.height(self) -> Size { @panel_height * @panels_down }

// How many lamps each row group has, which is the length of the shift register.
pub fn Wiring.group_size(self) -> Size {
  claim result == @panels_down * @band_lamps()

  proof a_band_is_whole_zigzags(self)
  @panels_down * (@width() / @run) * (@panel_height / @row_groups) * @run
}

// How many bytes it takes to fill the shift register. Spare bits are sent first, so that they fall
// off its far end.
pub fn Wiring.flash_size(self) -> Size {
  claim result == @flash_bytes()

  @group_size().ceil_div(8)
}

// Where the lamp in column x and row y is on the wire. Both count from the top left of the sign.
pub fn Wiring.place_of(self, x: Size, y: Size) -> Place {
  require x < @width(), y < @height()

  claim result.group < @row_groups and result.position < @panels_down * @band_lamps()

  // The place tells which lamp it is, so no two lamps share a bit.
  claim @lamp_at(result) == (x, y)
  claim result.group == @course_of(y).group and result.position == @position(x, y)

  course = @course_of(y)
  along = flipped_if(course.is_mirrored, x, @width())
  in_run = flipped_if(course.is_backward, along % @run, @run)

  // A zigzag has one run in each of the group's rows, and never spans two panels.
  zigzags_before = nested_index(course.panel_row, along / @run, @width() / @run)
  runs_before = nested_index(zigzags_before, course.turn, @rows_per_group())
  proof position_is_nested(self, x, y, along, in_run)
  Place { group: course.group, position: nested_index(runs_before, in_run, @run) }
}

// Which bit of a plane a lamp has, counting from the lowest of its first byte. The lamp that's
// nearest to the input is sent last, so it's the lowest bit of its flash's last byte.
internal fn Wiring.slot_of(self, x: Size, y: Size) -> Size {
  require x < @width(), y < @height()

  claim result == @slot(x, y)

  place = @place_of(x, y)
  byte = (place.group + 1) * @flash_size() - 1 - place.position / 8
  8 * byte + place.position % 8
}

// How many of a panel's rows are lit together, which is how many runs a zigzag has.
internal fn Wiring.rows_per_group(self) -> Size {
  claim result > 0 and result * @row_groups == @panel_height

  @panel_height / @row_groups
}

// How the wire goes through one row of lamps.
internal data Course {
  group: Size,
  panel_row: Size,

  // Which run of each zigzag is in this row.
  turn: Size,

  // Whether the zigzags follow each other from right to left.
  is_mirrored: Bool,

  // Whether this row's runs lead the other way from the zigzags.
  is_backward: Bool,
}

internal fn Wiring.course_of(self, y: Size) -> Course {
  require y < @height()

  claim result.group < @row_groups and result.panel_row < @panels_down
  claim result.turn < @rows_per_group()
  claim @row_with(result.panel_row, result.group, result.turn) == y

  panel_row = y / @panel_height
  is_upside_down = @chain is :serpentine and panel_row % 2 == 1
  row = flipped_if(is_upside_down, y % @panel_height, @panel_height)
  turn = flipped_if(@first_row is :bottom, row / @row_groups, @rows_per_group())
  Course {
    group: row % @row_groups,
    panel_row,
    turn,
    is_mirrored: (@input is :right) != is_upside_down,
    is_backward: @runs is :back_and_forth and turn % 2 == 1,
  }
}

// Follows the wire to a place, and returns the column and row of the lamp that's there.
spec fn Wiring.lamp_at(self, place: Place) -> (Int, Int) {
  zigzags_across = @width() / @run
  runs_per_zigzag = @panel_height / @row_groups
  (runs_before, in_run) = (place.position / @run, place.position % @run)
  (zigzags_before, turn) = (runs_before / runs_per_zigzag, runs_before % runs_per_zigzag)
  (panel_row, zigzag) = (zigzags_before / zigzags_across, zigzags_before % zigzags_across)

  is_run_backward = @runs is :back_and_forth and turn % 2 == 1
  along = zigzag * @run + if is_run_backward { @run - 1 - in_run } else { in_run }
  band = if @first_row is :bottom { runs_per_zigzag - 1 - turn } else { turn }
  row = band * @row_groups + place.group

  is_upside_down = @chain is :serpentine and panel_row % 2 == 1
  x = if (@input is :right) != is_upside_down { @width() - 1 - along } else { along }
  (x, panel_row * @panel_height + if is_upside_down { @panel_height - 1 - row } else { row })
}

// The index of an item that's `inner` items into block number `outer`.
fn nested_index(outer: Size, inner: Size, block_size: Size) -> Size {
  require inner < block_size

  claim result / block_size == outer and result % block_size == inner

  outer * block_size + inner
}

// Counts from the other end if the condition holds.
fn flipped_if(condition: Bool, index: Size, size: Size) -> Size {
  require index < size

  if condition { size - 1 - index } else { index }
}
