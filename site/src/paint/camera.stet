// Where the town is seen from.
import vectors { vec2, vec3 }
import ../points { Point2, Point3, heading }

// The eye is always this far from the middle of the square, which is well outside the town.
const eye_distance = 15.0

// With no tilt the camera looks straight down, and the plane is seen without any perspective.
// `span` is how many of the town's units fit between the middle and the picture's nearest edge.
// `depth` runs from 0, where only the plane is seen, to 1, where what's above and below it is too.
// `aim` is the height of the point that's in the middle of the picture.
pub data Camera { yaw: F64 = 0.0, tilt: F64 = 0.0, span: F64, depth: F64 = 0.0, aim: F64 = 0.0 }
pub Camera is vector

// A camera that's been fitted to a picture. Its three axes are directions in the town, and
// `origin` is the pixel at which the middle of the square is seen.
pub data Lens { right: Point3, up: Point3, back: Point3, size: Point2, origin: Point2, scale: F64 }

pub fn Camera.lens(self, width: F64, height: F64) -> Lens {
  right = Point3.of(heading(@yaw), 0.0)
  ahead = Point3.of(heading(@yaw).perpendicular(), 0.0)
  up = ahead * @tilt.cos() + vec3(0.0, 0.0, @tilt.sin())
  scale = min(width, height) / 2.0 / @span
  Lens {
    right,
    up,
    back: right.cross(up),
    size: vec2(width, height),
    origin: vec2(width / 2.0, height / 2.0 + @aim * up.z * scale),
    scale,
  }
}

pub fn Lens.eye(self) -> Point3 { @back * eye_distance }

// The pixel at which a point is seen.
pub fn Lens.project(self, point: Point3) -> Point2 {
  scale = @scale * eye_distance / (eye_distance - point.dot(@back))
  vec2(@origin.x + point.dot(@right) * scale, @origin.y - point.dot(@up) * scale)
}

// The point of the plane that's seen at a pixel, unless that pixel is above the horizon.
pub fn Lens.place_at(self, pixel: Point2) -> Point2? {
  offset = (pixel - @origin) / @scale
  sight = @right * offset.x - @up * offset.y - @eye()
  if sight.z >= 0.0 { return none }
  (@eye() - sight * (@eye().z / sight.z)).xy()
}
