// Times the work of one refresh: drawing a frame in which two lines of shaded text scroll, and
// handing out its flashes.

import lampsign { Bitmap, Destination, Power, Sign, Wiring }
import extra/timing

const minibus = Wiring {
  panel_width: 64,
  panel_height: 32,
  row_groups: 8,
  run: 8,
  runs: :back_and_forth,
  panels_across: 3,
}

const ample = Power { lamp_milliwatts: 40, limit_milliwatts: 1_000_000_000 }

fn main() {
  moments = timing.inputs(List.filled_by(1000, step => step * 30ms))
  report = timing.run((edit bench) => {
    for (name, wiring, power) in [
      ("192 x 32", minibus, ample),
      ("192 x 32, dimmed", minibus, Power { ..ample, limit_milliwatts: 1000 }),
      ("192 x 32, runs of 4", Wiring { ..minibus, run: 4 }, ample),
      ("192 x 32, runs of 1", Wiring { ..minibus, run: 1 }, ample),
      ("1920 x 1024", Wiring { ..minibus, panels_across: 30, panels_down: 32 }, ample),
    ] {
      var sign = Sign(wiring, 8, power)
      sign.show(long_destination(wiring).areas(wiring))
      bench.time(name, moments, elapsed => refresh(edit sign, elapsed))
    }
  })

  Console.print(report.text())
}

// Uses a byte of each flash, so that the work can't be optimized away.
fn refresh(edit sign: Sign, elapsed: Duration) -> u8 {
  var mixed = u8(0)
  sign.draw(elapsed)
  sign.send_refresh(flash => { mixed ^= flash.bits[0] })
  mixed
}

fn long_destination(wiring: Wiring) -> Destination {
  (width, height) = (wiring.width(), wiring.height())
  Destination {
    route: stripes(width / 6, height),
    chinese: stripes(2 * width, height * 5 / 8),
    english: stripes(3 * width, height * 3 / 8),
  }
}

fn stripes(width: Size, height: Size) -> Bitmap {
  Bitmap.from_shades(width, height, List.filled_by(width * height, dot => u8.wrap(dot * 37)))
}
