// A list of areas, made ready to be drawn into the scanner's frames, as either flat or shaded text.

import ./area { Area, a_dot_has_the_level, area_at, can_show, common_level }
import ./bits { has_digit, is_set }
import ./ideal {
  Ideal, an_ideal_frame_is_within_limit, an_undimmed_frame_is_left_alone, is_ideal, is_right,
  level_in,
}
import ./pattern { Sheet, a_sum_over_slots }
import ./planes { Depth, has_digits, highest_of, scaled, scaled_level, transpose }
import ./power { Dimming, Power, Rest, lifted }
import ./rect { is_listed }
import ./scanner { Planes, Scanner }
import ./scene { Plan, Scene }
import ./scroll { Motion, Span }
import ./stencil { Stencil, padded_plane_size }
import ./strip { Strip, frame_size }
import ./weave { Weave }
import ./wiring { Wiring }

part proofs/content

// Every lit lamp has the same level, so the areas are drawn straight into one plane that all of the
// digits share, and dimming changes only that level. Loads count the lamps that are lit.
data Flat {
  level: u8,
  scene: Scene<Stencil>,

  // A page is drawn here and then copied, since the other pages overwrite the scanner's plane.
  // Plain areas have none.
  own_plane: List<u8>?,
}

// The areas are drawn as levels in wire order, which are then dimmed and transposed into planes.
data Shaded { levels: List<u8>, scene: Scene<Strip> }

internal type Content = dark | flat(Flat) | shaded(Shaded)

// Makes the areas ready to draw, and room for their frames in the scanner. The motion is `:once` if
// they're a page's.
internal fn Content.new(
  wiring: Wiring,
  depth: Depth,
  weave: Weave?,
  areas: [Area],
  motion: Motion,
  edit scanner: Scanner,
) -> Content {
  proved require can_show(wiring, areas)
  proved require scanner.is_for(wiring, depth), if weave is some(known) { known.suits(wiring) }

  claim result is not :dark
  claim every power: Power {
    match motion {
      :looping => result.is_for(Ideal { wiring, depth, power, areas, motion }, scanner.planes())
      :once => result.is_for_page(Ideal { wiring, depth, power, areas, motion })
    }
  }

  claim scanner.is_for(wiring, depth) and scanner.keeps_refresh_of(old scanner)

  if weave is some(known) and common_level(areas, depth) is some(level) {
    scanner.reserve(padded_plane_size(wiring))
    :flat(Flat(wiring, depth, known, level, areas, motion, edit scanner))
  } else {
    scanner.reserve(frame_size(wiring) / 8 * depth)
    :shaded(Shaded(wiring, depth, areas, motion))
  }
}

fn Flat.new(
  wiring: Wiring,
  depth: Depth,
  weave: Weave,
  level: u8,
  areas: [Area],
  motion: Motion,
  edit scanner: Scanner,
) -> Flat {
  proved require weave.suits(wiring), can_show(wiring, areas)

  match motion {
    :looping => {
      scanner.open_frame()
      scene = stencil_scene(wiring, depth, weave, areas, motion, edit scanner.canvas())
      Flat { level, scene, own_plane: none }
    }
    :once => {
      var plane = List.filled(padded_plane_size(wiring), u8(0))
      scene = stencil_scene(wiring, depth, weave, areas, motion, edit plane)
      Flat { level, scene, own_plane: plane }
    }
  }
}

// The text that stands still goes straight into the plane, and stays there.
fn stencil_scene(
  wiring: Wiring,
  depth: Depth,
  weave: Weave,
  areas: [Area],
  motion: Motion,
  edit plane: [u8],
) -> Scene<Stencil> {
  proved require weave.suits(wiring), can_show(wiring, areas)

  spec plan = Plan { sheet: Sheet { wiring, is_packed: true }, depth, areas, motion }

  claim result.is_at(plan, areas.size, plane)

  plane.fill(0)
  var scene = Scene<Stencil>.new(areas, proof_only(plan), proof_only(plane))
  for added, area in areas {
    invariant scene.is_at(plan, added, plane)

    scene.add(area, motion, area.stencil(wiring, weave), edit plane)
  }

  scene
}

fn Shaded.new(wiring: Wiring, depth: Depth, areas: [Area], motion: Motion) -> Shaded {
  proved require can_show(wiring, areas)

  spec plan = Plan { sheet: Sheet { wiring, is_packed: false }, depth, areas, motion }

  claim result.levels.size == wiring.slots() and result.scene.is_at(plan, areas.size, result.levels)

  var levels = List.filled(frame_size(wiring), u8(0))
  var scene = Scene<Strip>.new(areas, proof_only(plan), proof_only(levels))
  for added, area in areas {
    invariant scene.is_at(plan, added, levels)

    scene.add(area, motion, area.strip(wiring, depth), edit levels)
  }

  Shaded { levels, scene }
}

// Returns the moments for which the new frame is right, and whether it had to be dimmed.
internal fn Content.redraw(
  edit self,
  elapsed: Duration,
  power: Power,
  edit scanner: Scanner,
  ideal: ProofOnly<Ideal>,
) -> (Span, Bool) {
  proved require self is not :dark,
    @is_for(ideal, scanner.planes()),
    power == ideal.power,
    scanner.is_for(ideal.wiring, ideal.depth)

  claim self is not :dark
    and @is_for(ideal, scanner.planes())
    and scanner.is_for(ideal.wiring, ideal.depth)
  claim scanner.sent() == (old scanner).sent()
  claim if scanner.sent() > 0 { scanner.current() == (old scanner).current() }
  claim result.0.has(elapsed) and is_right(ideal, result.0, scanner.newest(), result.1)

  depth = scanner.depth
  scanner.open_frame()
  match edit self {
    :dark => never
    :flat(flat) => {
      (lit, steady) = flat.advance(elapsed, edit scanner.canvas())
      dimming = power.dim(:flat(flat.level, lit), lit * flat.level, scanner.row_groups, depth)
      level = if dimming.gain() is some(gain) { scaled(flat.level, gain) } else { flat.level }
      finish_frame(edit scanner, :shared(level), dimming.rest())
      proof a_shared_plane_is_right(ideal, flat, lit, steady, scanner, dimming)
      (steady, dimming is not :undimmed)
    }
    :shaded(shaded) => {
      (load, steady) = shaded.scene.advance(elapsed, edit shaded.levels)
      dimming = power.dim(:shaded(shaded.levels), load, scanner.row_groups, depth)
      size = shaded.levels.size / 8 * depth
      transpose(shaded.levels, dimming.gain(), depth, edit scanner.canvas()[..size])
      finish_frame(edit scanner, :separate, dimming.rest())
      proof separate_planes_are_right(ideal, shaded, steady, scanner, dimming)
      (steady, dimming is not :undimmed)
    }
  }
}

// Leaves the plane for a moment in the canvas. Returns what `Scene.advance` does.
inline fn Flat.advance(edit self, elapsed: Duration, edit canvas: [u8]) -> (Int, Span) {
  spec plan = old @scene.plan

  proved require @has_plan(@scene.plan, canvas)

  claim @has_plan(plan, canvas) and (@own_plane is none) == (old @own_plane is none)
  claim result.0 == plan.load(canvas) and result.1.has(elapsed)
  claim every moment in result.1.start..result.1.end { plan.is_drawn(canvas, moment) }

  edit plane = @own_plane else return @scene.advance(elapsed, edit canvas)
  (lit, steady) = @scene.advance(elapsed, edit plane)
  canvas[..plane.size].copy_from(plane)

  // This spares the prover a long search, which would fail in a project that imports this one.
  proof a_copy_has_the_same_lamps(plan, plane, canvas)
  (lit, steady)
}

// A frame that no rest can pay for is dark.
inline fn finish_frame(edit scanner: Scanner, planes: Planes, rest: Rest?) {
  proved require scanner.is_open()

  if rest is some(ticks) {
    scanner.set_planes(planes, ticks)
  } else {
    scanner.set_planes(:shared(0), 0)
  }
}
