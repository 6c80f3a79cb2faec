// Paints one frame of the game, from the back to the front.
import ./game
import ./paint/brush { Brush }
import ./paint/citizen { paint_crowd }
import ./paint/facets { Halves, halves }
import ./paint/glaze { paint_facets }
import ./paint/sky { paint_sky }
import ./paint/town { paint_buildings, paint_ground }
import ./paint/visitor { paint_chalk, paint_slice, paint_slice_through_solid }
import ./viewpoint

pub fn paint_scene(brush: Brush) {
  depth = viewpoint.camera.depth
  kind = game.request.pass.solid
  solid = solid_on_show(brush)
  paint_sky(brush, viewpoint.camera)
  brush.faded(depth, () => paint_facets(brush, solid.below, kind))
  paint_ground(brush, depth)
  brush.faded(1.0 - 0.35 * depth, () => paint_buildings(brush, game.seconds))
  paint_square(brush)
  brush.faded(depth, () => paint_facets(brush, solid.above, kind))
  if is_solid_shown() { paint_slice_through_solid(brush, game.slice_on_show, depth) }
}

// While the player is guessing, nothing outside the plane is painted, wherever the camera is.
fn is_solid_shown() -> Bool { game.screen is :welcome | :reveal }

fn solid_on_show(brush: Brush) -> Halves {
  if not is_solid_shown() { return Halves {} }
  pass = game.request.pass
  halves(pass.points_at(game.tick_on_show), pass.mesh.faces, brush.lens)
}

fn paint_square(brush: Brush) {
  is_pleased = game.attempt.outcome is :kept(verdict) and verdict.is_accepted()
  joy = if is_pleased { viewpoint.eased(game.seconds_on_screen / 2.4) } else { 0.0 }
  paint_crowd(brush, game.slice_on_show.center(), game.seconds, joy)
  paint_slice(brush, game.slice_on_show)
  if game.screen != :welcome {
    brush.faded(1.0 - viewpoint.camera.depth, () => paint_chalk(brush, game.request.wanted))
  }
}
