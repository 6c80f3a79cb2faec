// Paints one frame of the game, from the back to the front. All that it knows of the round is
// passed in, for the claims to speak of. From game.stet it takes only the time and the delivery.
import ./bests
import ./echoes { Echo }
import ./game
import ./paint/brush { Brush }
import ./paint/citizen { paint_crowd }
import ./paint/facets { Halves, halves }
import ./paint/glaze { paint_facets }
import ./paint/lighthouse { paint_headland, paint_lighthouse }
import ./paint/mist { paint_mist }
import ./paint/sky { paint_sky }
import ./paint/town { paint_buildings, paint_ground }
import ./paint/visitor {
  paint_chalk, paint_echo, paint_kept, paint_lit_chalk, paint_slice, paint_slice_through_solid,
  paint_waterline,
}
import ./paint/yard { paint_choice, paint_owner, paint_thing }
import ./preferences
import ./rules/pass { Tick }
import ./rules/round { Round }
import ./rules/slice { Slice }
import ./viewpoint
import ./yards { on_its_way }

const lifting_seconds = 0.7

pub type Chalk = absent | unlit | lit

// The chalk in the square, as the player sees it. The picture's description goes by this too.
pub fn chalk_in(round: Round) -> Chalk {
  if round.screen is :welcome | :seeking | :summary or not preferences.chosen.shows_chalk {
    return :absent
  }

  if round.lights_chalk() { :lit } else { :unlit }
}

pub fn paint_scene(brush: Brush, round: Round, tick: Tick, echoes: [Echo]) {
  spec shown = round.pass_on_show()

  // Nothing of the solid is painted until the attempt has ended, and in a trial been answered.
  claim before paint_facets(_, _, _) {
    round.screen == :welcome or round.attempt.outcome != :undecided
  }

  claim before paint_facets(_, _, _) {
    if round.trial is some(trial) {
      trial.marks.last() is some(mark) and round.commission.client == :traveler(mark.traveler)
    }
  }

  // In the fog there's no slice and no echo, and the crowd has nothing to follow.
  claim if round.is_fogged() {
    paint_slice never called and paint_echo never called and paint_kept never called
  }

  claim before paint_crowd(_, sight, _, _) { (sight is none) == round.is_fogged() }

  // Every other frame has one slice in the square, and during a pass it's the one that a press
  // would keep.
  claim round.is_fogged() or paint_slice.calls.size == 1
  claim before paint_slice(_, slice) {
    if round.screen is :watching | :naming { identical(slice, round.attempt.slice) }
  }

  // Only the request's outline in the square is ever lit, and only when the round lights it.
  claim before paint_lit_chalk(_, outline) {
    round.lights_chalk() and identical(outline, round.commission.request.wanted)
  }

  // The solid and its slice belong to the same pass and the same tick.
  claim before halves(points, faces, lens) {
    identical(points, shown.points_at(tick))
      and identical(faces, shown.mesh.faces)
      and identical(lens, brush.lens)
  }

  claim before paint_facets(_, facets, solid) {
    solid == shown.solid and any halves(_, _, _) returned parts {
      identical(facets, parts.below) or identical(facets, parts.above)
    }
  }

  claim before paint_slice(_, slice) {
    if round.shows_solid() { identical(slice, shown.slice_at(tick)) }
  }

  claim before paint_waterline(_, slice, _) { identical(slice, shown.slice_at(tick)) }
  claim before paint_slice_through_solid(_, slice, _) { identical(slice, shown.slice_at(tick)) }

  depth = viewpoint.camera.depth
  kind = round.pass_on_show().solid
  solid = solid_on_show(brush, round, tick)
  slice = if round.shows_solid() {
    round.pass_on_show().slice_at(tick)
  } else {
    round.attempt.slice
  }

  paint_sky(brush, viewpoint.camera)
  if solid is some(parts) {
    brush.faded(depth, () => paint_facets(brush, parts.below, kind))
  }

  paint_ground(brush, depth)
  paint_headland(brush, depth)
  brush.faded(1.0 - 0.35 * depth, () => {
    paint_buildings(brush, game.seconds)
    paint_lighthouse(brush, bests.lamps)
  })

  if round.is_fogged() {
    paint_fogged_square(brush)
  } else {
    paint_square(brush, round, slice, echoes)
  }

  wanted = round.commission.request.wanted
  match chalk_in(round) {
    :absent => {}
    :unlit => brush.faded(1.0 - depth, () => paint_chalk(brush, wanted))
    :lit => paint_lit_chalk(brush, wanted)
  }

  brush.faded(1.0 - 0.35 * depth, () => paint_yards(brush, round))
  if solid is some(parts) {
    paint_waterline(brush, slice, depth)
    brush.faded(depth, () => paint_facets(brush, parts.above, kind))
    paint_slice_through_solid(brush, slice, depth)
  }
}

fn solid_on_show(brush: Brush, round: Round, tick: Tick) -> Halves? {
  if not round.shows_solid() { return none }
  pass = round.pass_on_show()
  halves(pass.points_at(tick), pass.mesh.faces, brush.lens)
}

fn paint_fogged_square(brush: Brush) {
  paint_mist(brush, 1.0, game.seconds)
  paint_crowd(brush, none, game.seconds, 0.0)
}

fn paint_square(brush: Brush, round: Round, slice: Slice, echoes: [Echo]) {
  is_pleased = round.attempt.outcome is :kept(verdict) and verdict.is_accepted()
  joy = if is_pleased { viewpoint.eased(game.seconds_on_screen / 2.4) } else { 0.0 }
  if round.attempt.outcome is :kept(_) { paint_kept(brush, round.attempt.slice) }
  paint_slice(brush, slice)
  if round.screen == :watching {
    for echo in echoes {
      paint_echo(brush, echo.slice, echo.age_at(round.attempt.tick))
    }
  }

  paint_mist(brush, mist_over(round), game.seconds)
  paint_crowd(brush, slice.center(), game.seconds, joy)
}

fn mist_over(round: Round) -> F64 {
  fog = round.fog else return 0.0
  fog.thickness_at(round.attempt.tick) * match round.screen {
    :watching => 1.0
    :naming => 1.0 - viewpoint.eased(game.seconds_on_screen / lifting_seconds)
    else => 0.0
  }
}

fn paint_yards(brush: Brush, round: Round) {
  if round.screen == :town and round.commission.client is :citizen(errand) {
    paint_choice(brush, errand)
  }

  for yard in yards.all {
    paint_owner(brush, yard.errand, yard.is_delivered, game.seconds)
    if not yard.is_delivered {
      if not round.shows_solid() { paint_chalk(brush, on_its_way(yard, 1.0)) }
    } else if game.delivery != yard.errand {
      paint_thing(brush, yard.errand, on_its_way(yard, 1.0), game.seconds)
    } else if round.screen == :town {
      carried = viewpoint.eased((game.seconds_on_screen - 0.7) / 1.4)
      paint_thing(brush, yard.errand, on_its_way(yard, carried), game.seconds)
    }
  }
}
