// Keeps track of the areas that a sign shows: which of them have moved, and what they add up to.

import ./area { Area, a_pattern_shows_its_area, area_at, can_show }
import ./pattern { Pattern, Sheet }
import ./planes { Depth }
import ./rect { Rect, is_listed }
import ./scroll { Columns, Motion, Playhead, Shortcut, Span, all_time }
import ./sums { sum_of_a_part }

part proofs/scene

// An area whose text is moving, and its load where it was last drawn.
data Marquee<P: Pattern + Owned> {
  pattern: P,
  playhead: Playhead,
  shortcut: Shortcut,
  load: Int = 0,
}

inline fn Marquee.offset(self) -> Int { @shortcut.stored_offset(@playhead.offset) }

pub type Scene<P: Pattern + Owned> {
  still_load: Int = 0,
  marquees: List<Marquee<P>> = [],
  pub readonly plan: ProofOnly<Plan>,

  // How many of the plan's areas have been added.
  pub readonly added: ProofOnly<Int> = proof_only(0),

  // The canvas as the scene left it. Only what moves is drawn again, so nothing else may change it.
  pub readonly canvas: ProofOnly<List<u8>>,
}
  claim can_show(@plan.sheet.wiring, @plan.areas) and 0 <= @added <= @plan.areas.size
  claim @plan.is_staged(@added, @marquees, @canvas)
  claim @still_load + @marquees.sum(marquee => marquee.load) == @plan.load(@canvas)
  claim @plan.sheet.has_dark_spares(@canvas)

// What a scene has to draw.
pub spec data Plan { sheet: Sheet, depth: Depth, areas: List<Area>, motion: Motion }

// What belongs on a lamp at some moment.
pub spec fn Plan.value(self, moment: Int, x: Int, y: Int) -> Int {
  opaque

  area = @areas.get(area_at(@areas, x, y)) else return 0
  area.ink(@sheet, @depth, area.shade_at(moment, x, y, @motion))
}

pub spec fn Plan.is_drawn(self, canvas: [u8], moment: Int) -> Bool {
  every x in 0..@sheet.wiring.width() {
    every y in 0..@sheet.wiring.height() { @sheet.value(canvas, x, y) == @value(moment, x, y) }
  }
}

pub spec fn Plan.load(self, canvas: [u8]) -> Int { @sheet.load(canvas, @sheet.wiring.face()) }

pub spec fn Scene.is_at(self, plan: Plan, added: Int, canvas: [u8]) -> Bool {
  @plan == plan and @added == added and @canvas == canvas
}

// Makes room for the areas, which then have to be added in order. The canvas has to be dark.
pub fn Scene.new(areas: [Area], plan: ProofOnly<Plan>, canvas: ProofOnly<List<u8>>) -> Scene<P> {
  proved require can_show(plan.sheet.wiring, plan.areas), every byte in canvas { byte == 0 }

  claim result.is_at(plan, 0, canvas)

  proof a_blank_canvas_is_staged(plan, canvas)
  var scene = Scene<P> { plan, canvas }
  scene.marquees.reserve_exact(areas.count(area => area.moves()))
  scene
}

// Adds the plan's next area. Text that stands still is drawn now, and never again.
pub fn Scene.add(edit self, area: Area, motion: Motion, take pattern: P, edit canvas: [u8]) {
  proved require canvas == @canvas, @plan.areas.get(@added) == area, @added < Int.max_value()
  proved require area.is_cut_as(pattern, @plan.sheet, @plan.depth), motion == @plan.motion

  claim @is_at(old @plan, old @added + 1, canvas)

  if area.scroll is some(scroll) and area.moves() {
    marquee = Marquee {
      pattern,
      playhead: Playhead(scroll, area.offsets(motion), motion),
      shortcut: area.shortcut(),
    }

    proof a_marquee_is_added(@plan, @added, @marquees, canvas, marquee)
    @marquees.push(marquee)
  } else {
    @still_load += pattern.fill(0, edit canvas)
    proof still_text_is_added(@plan, @added, @marquees, @canvas, canvas, pattern)
  }

  (@added, @canvas) = (proof_only(@added + 1), proof_only(canvas))
}

// Draws the areas that have moved. Returns the load of them all, and for how long none will move.
pub inline fn Scene.advance(edit self, elapsed: Duration, edit canvas: [u8]) -> (Int, Span) {
  proved require canvas == @canvas, @added == @plan.areas.size

  claim @is_at(old @plan, old @added, canvas)
  claim result.0 == @plan.load(canvas) and result.1.has(elapsed)
  claim every moment in result.1.start..result.1.end { @plan.is_drawn(canvas, moment) }

  var load = @still_load, steady = all_time
  for i in 0..@marquees.size {
    invariant @plan.is_staged(@added, @marquees, canvas) and @plan.sheet.has_dark_spares(canvas)
    invariant @still_load + @marquees.sum(marquee => marquee.load) == @plan.load(canvas)
    invariant load == @still_load + @marquees[..i].sum(marquee => marquee.load)
    invariant steady.has(elapsed) and are_steady(@marquees, i, steady)

    spec before = @marquees
    spec last_canvas = canvas
    edit marquee = @marquees[i]
    if not marquee.playhead.steady.has(elapsed) {
      marquee.playhead.seek(elapsed)
      marquee.load = marquee.pattern.fill(marquee.offset(), edit canvas)
      proof a_marquee_moves(@plan, @added, before, last_canvas, canvas, i, marquee)
    }

    load += marquee.load
    steady = steady.overlap(marquee.playhead.steady)
  }

  proof a_steady_scene_is_drawn(@plan, @marquees, canvas, steady)
  @canvas = proof_only(canvas)
  (load, steady)
}
