// The canvas, and the loop that paints it.
import browser
import ./paint/brush { Brush }
import ./paint/camera { Camera }
import ./paint/citizen { paint_crowd }
import ./paint/facets { halves }
import ./paint/glaze { paint_facets }
import ./paint/sky { paint_sky }
import ./paint/town { paint_buildings, paint_ground }
import ./paint/visitor { paint_slice, paint_slice_through_solid }
import ./rules/errand { Errand }
import ./rules/pass { Pass, Tick }

pub view Stage() {
  <canvas
    role="img"
    aria-label="A teacup passes through a flat town"
    on.mount={await animate(element)}
  ></canvas>
}

fn animate(canvas: HTMLCanvasElement) {
  pen = canvas.get_context("2d") else return
  pass = Errand.pen.pass()
  loop {
    seconds = (await Window.next_frame()) / 1000.0
    camera = Camera { yaw: 0.1 * seconds, tilt: 1.2, span: 2.5 }
    tick = (300.0 + 200.0 * (seconds * 0.5).sin()).to_int_clamped(0, 600)
    paint(fitted_brush(canvas, pen, camera), camera, pass, tick, seconds)
  }
}

// Gives the canvas as many pixels as it has on the screen, up to a limit that keeps phones quick.
fn fitted_brush(canvas: HTMLCanvasElement, pen: CanvasRenderingContext2D, camera: Camera) -> Brush {
  density = min(window.device_pixel_ratio, 2.0)
  (width, height) = (F64(canvas.client_width), F64(canvas.client_height))
  (columns, rows) =
    ((width * density).to_int_clamped(1, 8192), (height * density).to_int_clamped(1, 8192))
  if canvas.width != columns { canvas.width = columns }
  if canvas.height != rows { canvas.height = rows }
  pen.set_transform(density, 0, 0, density, 0, 0)
  pen.line_join = :round
  pen.line_cap = :round
  Brush { pen, lens: camera.lens(width, height) }
}

fn paint(brush: Brush, camera: Camera, pass: Pass, tick: Tick, seconds: F64) {
  slice = pass.slice_at(tick)
  solid = halves(pass.points_at(tick), pass.mesh.faces, brush.lens)
  paint_sky(brush, camera)
  paint_facets(brush, solid.below, pass.solid)
  paint_ground(brush, 1.0)
  paint_buildings(brush, seconds)
  paint_crowd(brush, slice.center(), seconds, 0.0)
  paint_slice(brush, slice)
  paint_facets(brush, solid.above, pass.solid)
  paint_slice_through_solid(brush, slice)
}
