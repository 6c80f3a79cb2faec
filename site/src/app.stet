import browser
import vectors { vec3 }
import ./paint/brush { Brush }
import ./paint/camera { Camera }
import ./paint/facets { halves }
import ./paint/glaze { paint_facets }
import ./rules/pass { Pass, Tumble }
import ./solids/solid { Solid }

// Shows every solid, side by side.
fn paint(canvas: HTMLCanvasElement) {
  pen = canvas.get_context("2d") else return
  pen.line_join = :round
  lens = Camera { yaw: 0.3, tilt: 1.1, span: 1.6 }.lens(300.0, 260.0)
  for i, solid in Solid.all {
    pen.set_transform(1, 0, 0, 1, 300 * (i % 4), 260 * (i / 4))
    pass =
      Pass(solid, Tumble { down: vec3(0.0, -0.5, -1.0), height: 0.0, spin: vec3(0.0, 0.0, 0.0) })
    seen = halves(pass.points_at(300), pass.mesh.faces, lens)
    paint_facets(Brush { pen, lens }, seen.below + seen.above, solid)
  }
}

view Page() {
  <canvas
    width="1200"
    height="780"
    role="img"
    aria-label="The solids"
    on.mount={paint(element)}
  ></canvas>
}
