// Finds the bytes of a bit plane that a window's lamps are in.
//
// A band is the part of a plane that's for one row group in one row of panels. It's cut into tiles
// of 64 columns, counting from the input, so the tile that's furthest from the input is sent first.

import ./rect { Rect }
import ./wiring { Wiring, from_the_end, runs_divide_the_width }
import ./zigzag {
  divides_into, every_position_has_a_lamp, position_tells_the_lamp, the_wire_repeats,
  tiles_are_whole_zigzags,
}

part proofs/band

pub const tile_width = 64

// The rows of a window that are in one band: every `row_groups`th from `top`, above `bottom`.
pub data Band { top: Size, bottom: Size, is_mirrored: Bool, end_byte: Size }

// The tiles that cover some of a band's columns. They can reach beyond the band, and the plane too.
pub data Tiles {
  first_byte: Int,
  size: Size,
  width: Size,

  // How many of their columns are to the left of those that they were to cover.
  indent: Size,
}

pub fn bands_of(wiring: Wiring, window: Rect) -> List<Band> {
  require window.bottom() <= wiring.height()

  proved require wiring.band_lamps() % 8 == 0

  // Each of the window's rows is in just one band.
  claim every band in result { band.is_of(wiring, window) }
  claim every y in window.top..window.bottom() {
    result.count(band => band.has_row(wiring, y)) == 1
  }

  band_size = wiring.width() * wiring.rows_per_group() / 8
  var bands = List<Band>(), first = window.top
  while first < window.bottom() {
    invariant window.top <= first and every band in bands { band.is_of(wiring, window) }

    // The rows above `first` have their bands.
    invariant every y in window.top..window.bottom() {
      bands.count(band => band.has_row(wiring, y)) == Int(y < first)
    }

    bottom = min((first + 1).round_up(wiring.panel_height), window.bottom())
    for top in first..min(first + wiring.row_groups, bottom) {
      invariant every y in window.top..window.bottom() {
        bands.count(band => band.has_row(wiring, y))
          == Int(y < first or (y < bottom and top_of(wiring, first, y) < top))
      }

      course = wiring.course_of(top)
      end_byte = (course.group + 1) * wiring.flash_size() - course.panel_row * band_size
      bands.push(Band { top, bottom, is_mirrored: course.is_mirrored, end_byte })
      proof a_band_is_made(wiring, window, first, bands[bands.size - 1])
    }

    first = bottom
  }

  bands
}

pub fn Band.tiles(self, wiring: Wiring, left: Size, columns: Size) -> Tiles {
  claim result.indent + columns <= result.width and @has_tiles(wiring, result, left - result.indent)

  indent = (if @is_mirrored { left - wiring.width() } else { left }).floor_mod(tile_width)
  width = (indent + columns).round_up(tile_width)
  reach = if @is_mirrored { wiring.width() - (left - indent) } else { left - indent + width }
  rows = wiring.rows_per_group()
  Tiles { first_byte: @end_byte - reach / 8 * rows, size: width / 8 * rows, width, indent }
}
