// Finds the bytes of a bit plane that a window's lamps are in.
//
// A band is the part of a plane that's for one row group in one row of panels. It's cut into tiles
// of 64 columns, counting from the input, so the tile that's furthest from the input is sent first.

import ./rect { Rect }
import ./wiring { Wiring }

pub const tile_width = 64

// The rows of a window that are in one band: every `row_groups`th from `top`, above `bottom`.
pub data Band { top: Size, bottom: Size, is_mirrored: Bool, end_byte: Size }

// The tiles that cover some of a band's columns. They can reach beyond the band, and the plane too.
pub data Tiles {
  first_byte: Int,
  size: Size,
  width: Size,

  // How many of their columns are to the left of those that they were to cover.
  indent: Size,
}

pub fn bands_of(wiring: Wiring, window: Rect) -> List<Band> {
  require window.bottom() <= wiring.height()

  band_size = wiring.width() * wiring.rows_per_group() / 8
  var bands = List<Band>(), first = window.top
  while first < window.bottom() {
    bottom = min((first + 1).round_up(wiring.panel_height), window.bottom())
    for top in first..min(first + wiring.row_groups, bottom) {
      course = wiring.course_of(top)
      end_byte = (course.group + 1) * wiring.flash_size() - course.panel_row * band_size
      bands.push(Band { top, bottom, is_mirrored: course.is_mirrored, end_byte })
    }

    first = bottom
  }

  bands
}

pub fn Band.tiles(self, wiring: Wiring, left: Size, columns: Size) -> Tiles {
  indent = (if @is_mirrored { left - wiring.width() } else { left }).floor_mod(tile_width)
  width = (indent + columns).round_up(tile_width)
  reach = if @is_mirrored { wiring.width() - (left - indent) } else { left - indent + width }
  rows = wiring.rows_per_group()
  Tiles { first_byte: @end_byte - reach / 8 * rows, size: width / 8 * rows, width, indent }
}
