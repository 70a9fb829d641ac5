// Keeps track of the areas that a sign shows: which of them have moved, and what they add up to.
//
// A scene doesn't know how a `Pattern` is drawn. It's given a function that draws one at an offset,
// and returns its load.

import ./area { Area }
import ./scroll { Playhead, Span, all_time }

// An area whose text is moving, and its load where it was last drawn.
data Marquee<Pattern: Owned> { pattern: Pattern, playhead: Playhead, load: Int = 0 }

pub type Scene<Pattern: Owned> { still_load: Int = 0, marquees: List<Marquee<Pattern>> = [] }

pub fn Scene.empty() -> Scene<Pattern> { Scene {} }

// Text that stands still is drawn now, and never again.
pub fn Scene.new(
  areas: [Area],
  pattern_of: fn(Area) -> Pattern,
  draw: fn(Pattern, Size) -> Int,
) -> Scene<Pattern> {
  var scene = Scene<Pattern>.empty()
  scene.marquees.reserve_exact(areas.count(area => area.is_too_wide()))
  for area in areas {
    pattern = pattern_of(area)
    if area.scroll is some(scroll) and area.is_too_wide() {
      scene.marquees.push(Marquee { pattern, playhead: Playhead(scroll, area.lap()) })
    } else {
      scene.still_load += draw(pattern, 0)
    }
  }

  scene
}

// Draws the areas that have moved. Returns the load of them all, and for how long none will move.
pub inline fn Scene.advance(
  edit self,
  elapsed: Duration,
  draw: fn(Pattern, Size) -> Int,
) -> (Int, Span) {
  var load = @still_load, steady = all_time
  for edit marquee in @marquees {
    if not marquee.playhead.steady.has(elapsed) {
      marquee.playhead.seek(elapsed)
      marquee.load = draw(marquee.pattern, marquee.playhead.offset)
    }

    load += marquee.load
    steady = steady.overlap(marquee.playhead.steady)
  }

  (load, steady)
}
