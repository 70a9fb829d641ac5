// Draws scrolling bilingual destinations into the timed bit planes of chained lamp panels.

pub module

import ./parts/bitmap
import ./parts/wiring

pub type Wiring = wiring.Wiring
pub type Count = wiring.Count
pub type FirstRow = wiring.FirstRow
pub type Runs = wiring.Runs
pub type Side = wiring.Side
pub type Chain = wiring.Chain
pub type Place = wiring.Place

pub type Bitmap = bitmap.Bitmap
pub type BadBitmap = bitmap.BadBitmap
