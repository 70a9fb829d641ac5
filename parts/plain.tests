// A plain version of the drawing, a lamp at a time, and sample areas to try it on.
import random
import ./area { Align, Area }
import ./bitmap { Bitmap }
import ./model { Picture, dark_picture }
import ./rect { Rect }
import ./wiring { Wiring }

pub fn plain_picture(wiring: Wiring, depth: Int, areas: [Area]) -> Picture {
  var picture = dark_picture(wiring)
  for area in areas {
    for y in 0..area.rect.height {
      for x in 0..area.rect.width {
        fraction = F64(plain_shade(area, x, y)) / 255.0 * F64(area.brightness) / 255.0
        level = (fraction * F64(2.pow(depth) - 1)).round().to_int() else panic("it's finite")
        picture[area.rect.top + y][area.rect.left + x] += level
      }
    }
  }

  picture
}

// The shade at a place that counts from the area's top left.
fn plain_shade(area: Area, x: Int, y: Int) -> u8 {
  (rect, text) = (area.rect, area.text)
  row = y - (rect.height - text.height) / 2
  column = match area.align {
    :left => x
    :center => x - (rect.width - text.width) / 2
    :right => x - (rect.width - text.width)
  }

  if 0 <= row < text.height and 0 <= column < text.width { text.row(row)[column] } else { 0 }
}

pub data TextSample { width: u8, height: u8, seed: u8, brightness: u8, align: Align }

// Every value of this cuts a sign into four areas that it can show.
pub data Quarters { x: u8, y: u8, texts: [TextSample; 4] }

pub fn Quarters.areas(self, wiring: Wiring) -> List<Area> {
  (width, height) = (wiring.width(), wiring.height())
  (x, y) = (@x % (width + 1), @y % (height + 1))
  [
    @texts[0].area(Rect { left: x, top: y, width: width - x, height: height - y }),
    @texts[1].area(Rect { left: 0, top: 0, width: x, height: y }),
    @texts[2].area(Rect { left: x, top: 0, width: width - x, height: y }),
    @texts[3].area(Rect { left: 0, top: y, width: x, height: height - y }),
  ]
}

// Small numbers give bright text that nearly fills its area.
fn TextSample.area(self, rect: Rect) -> Area {
  width = rect.width - @width % (rect.width + 1)
  height = rect.height - @height % (rect.height + 1)
  Area { rect, text: noise(width, height, @seed), brightness: 255 - @brightness, align: @align }
}

pub fn noise(width: Size, height: Size, seed: Int) -> Bitmap {
  var rng = random.new(seed)
  shades = List.filled_by(width * height, _ => u8(rng.below(256)))
  Bitmap.from_shades(width, height, shades) catch _ { panic("there's a shade for each dot") }
}
