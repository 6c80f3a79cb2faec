// The space round the town, which its citizens have never seen.
import browser
import random
import vectors { vec2 }
import ../points { Point2 }
import ./brush { Brush }
import ./camera { Camera }

// Each star's place is a share of the picture's width and height.
data Star { place: Point2, size: F64 }

const stars = scatter_stars()

fn scatter_stars() -> List<Star> {
  var rng = random.new(1884)
  List.filled_by(140, _ => Star {
    place: vec2(rng.float(), rng.float()),
    size: 0.6 + 1.6 * rng.float().powi(3),
  })
}

// The stars slide as the camera turns, which helps to show that it's the camera that moves.
pub fn paint_sky(brush: Brush, camera: Camera) {
  pen = brush.pen
  size = brush.lens.size
  pen.clear_rect(0, 0, size.x, size.y)
  pen.fill_style = "#ffffff99"
  for star in stars {
    x = (star.place.x + camera.yaw * 0.4).floor_mod(1.0)
    y = (star.place.y + camera.tilt * 0.4).floor_mod(1.0)
    pen.fill_rect(x * size.x, y * size.y, star.size, star.size)
  }
}
