// A slow and obvious model of the panels, for the tests. It uses only the package's plain data, and
// calls none of its functions.
import ./scanner { Flash }
import ./wiring { Chain, FirstRow, Runs, Side, Wiring }

pub type Few = Int where 1 <= it <= 3
pub type ShortRun = Int where 1 <= it <= 17

// Every value of this describes a small sign that could be built.
pub data SmallSign {
  run: ShortRun,
  zigzags: Few,
  row_groups: Few,
  rows_per_group: Few,
  panels_across: Few,
  panels_down: Few,
  first_row: FirstRow,
  runs: Runs,
  input: Side,
  chain: Chain,
}

pub fn SmallSign.wiring(self) -> Wiring {
  Wiring {
    panel_width: @run * @zigzags,
    panel_height: @row_groups * @rows_per_group,
    row_groups: @row_groups,
    run: @run,
    first_row: @first_row,
    runs: @runs,
    panels_across: @panels_across,
    panels_down: @panels_down,
    input: @input,
    chain: @chain,
  }
}

// Every value of this describes a small sign whose runs and rows are as regular as real ones.
pub data RegularSign { small: SmallSign, doublings: u8, rows: u8 }

pub fn RegularSign.wiring(self) -> Wiring {
  wiring = @small.wiring()
  run = 1 << (@doublings % 7)
  var rows = 1 + Int(@rows % 8)
  if run > 1 { rows = rows.round_up(8.ceil_div(run)) }
  if run > 1 and rows > 1 and wiring.runs is :back_and_forth { rows = rows.round_up(2) }
  Wiring {
    ..wiring,
    run,
    panel_width: wiring.panel_width.round_up(if run == 1 { 8 / rows.gcd(8) } else { run }),
    panel_height: wiring.row_groups * rows,
  }
}

pub type AnySign = regular(RegularSign) | arbitrary(SmallSign)

pub fn AnySign.wiring(self) -> Wiring {
  match self {
    :regular(sign) => sign.wiring()
    :arbitrary(sign) => sign.wiring()
  }
}

// The column and row of each of a group's lamps in one upright panel, in order from its left side.
fn wire_of_panel(wiring: Wiring, group: Int) -> List<(Int, Int)> {
  var rows = List<Int>(), wire = List<(Int, Int)>()
  for y in group..wiring.panel_height by wiring.row_groups { rows.push(y) }
  if wiring.first_row is :bottom { rows.reverse() }
  for left in 0..wiring.panel_width by wiring.run {
    var columns = List.filled_by(wiring.run, i => left + i)
    for y in rows {
      for x in columns { wire.push((x, y)) }
      if wiring.runs is :back_and_forth { columns.reverse() }
    }
  }

  wire
}

// The column and row of each of a group's lamps in the whole sign, in order from the input.
pub fn wire_of_sign(wiring: Wiring, group: Int) -> List<(Int, Int)> {
  (width, height) = (wiring.panel_width, wiring.panel_height)
  last_column = width * wiring.panels_across - 1
  var wire = List<(Int, Int)>(), is_upside_down = false
  for down in 0..wiring.panels_down {
    for across in 0..wiring.panels_across {
      for (column, row) in wire_of_panel(wiring, group) {
        var x = across * width + column, y = row
        if is_upside_down { (x, y) = (last_column - x, height - 1 - y) }
        if wiring.input is :right { x = last_column - x }
        wire.push((x, down * height + y))
      }
    }

    if wiring.chain is :serpentine { is_upside_down = not is_upside_down }
  }

  wire
}

// For each row and column, a lamp's brightness level or the ticks for which it was lit.
pub type Picture = List<List<Int>>

pub fn dark_picture(wiring: Wiring) -> Picture {
  row = List.filled(wiring.panel_width * wiring.panels_across, 0)
  List.filled(wiring.panel_height * wiring.panels_down, row)
}

// The panels' shift register, with a stopwatch on every lamp.
pub type Panels { wires: List<List<(Int, Int)>>, register: Deque<Bool>, pub lit_ticks: Picture }

// The register powers up with every bit set, so a flash that's too short would show.
pub fn Panels.new(wiring: Wiring) -> Panels {
  wires = List.filled_by(wiring.row_groups, group => wire_of_sign(wiring, group))
  var register = Deque<Bool>()
  for _ in wires[0] { register.push_back(true) }
  Panels { wires, register, lit_ticks: dark_picture(wiring) }
}

pub fn Panels.receive(edit self, flash: Flash) {
  for byte in flash.bits {
    for bit in reverse 0..8 {
      @register.push_front((byte >> bit) & 1 == 1)
      _ = @register.pop_back()
    }
  }

  for position, (x, y) in @wires[flash.group] {
    if @register[position] { @lit_ticks[y][x] += flash.ticks }
  }
}
