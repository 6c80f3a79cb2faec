// Points in the town's plane and in space. The plane is z = 0, and z grows upward.
import math { tau }
import vectors { vec2 }

pub type Point2 = vectors.Vec2<F64>
pub type Point3 = vectors.Vec3<F64>

// The point at this angle on a circle of radius 1.
pub fn heading(angle: F64) -> Point2 { vec2(angle.cos(), angle.sin()) }

// The corners of a regular polygon, counterclockwise. With many sides it serves as a circle.
pub fn polygon(center: Point2, radius: F64, sides: Size, turn: F64 = 0.0) -> List<Point2> {
  List.filled_by(sides, i => center + heading(turn + tau * F64(i) / F64(sides)) * radius)
}

pub fn average(points: [Point3]) -> Point3 {
  var total = Point3.zero()
  for point in points { total += point }
  total / F64(points.size)
}
