// Draws scrolling bilingual destinations into the timed bit planes of chained lamp panels.

pub module

import ./parts/area
import ./parts/bitmap
import ./parts/destination
import ./parts/page
import ./parts/planes
import ./parts/power
import ./parts/rect
import ./parts/scanner
import ./parts/scroll
import ./parts/sign
import ./parts/wiring

pub type Motion = scroll.Motion

pub type Sign = sign.Sign
pub type Depth = planes.Depth
pub type Power = power.Power
pub type Flash = scanner.Flash

pub type Wiring = wiring.Wiring
pub type Count = wiring.Count
pub type FirstRow = wiring.FirstRow
pub type Runs = wiring.Runs
pub type Side = wiring.Side
pub type Chain = wiring.Chain
pub type Place = wiring.Place

pub type Bitmap = bitmap.Bitmap
pub type BadBitmap = bitmap.BadBitmap

pub type Destination = destination.Destination
pub type BadDestination = destination.BadDestination
pub type Stop = destination.Stop
pub type BadStop = destination.BadStop

pub type Page = page.Page
pub type BadPages = page.BadPages
pub type BadLongestRound = page.BadLongestRound

pub type Area = area.Area
pub type Rect = rect.Rect
pub type Align = area.Align
pub type Scroll = scroll.Scroll
pub type BadArea = area.BadArea
pub type AreaProblem = area.AreaProblem
