// Turns a solid into shaded polygons on the screen, split into those below the plane and above it.
import vectors { vec3 }
import ../points { Point2, Point3, average }
import ../rules/cutting { is_above, meeting_point }
import ../solids/mesh { Face }
import ./camera { Lens }

// `light` runs from 0 in shadow to 1 in full light, and goes a little past that in a highlight.
pub data Facet { pixels: List<Point2>, distance: F64, light: F64, is_trim: Bool }

// Each list is in the order for painting, with the farthest first.
pub data Halves { below: List<Facet> = [], above: List<Facet> = [] }

pub fn halves(points: [Point3], faces: [Face], lens: Lens) -> Halves {
  var result = Halves {}
  for face in faces {
    corners = face.corners.map(i => points[i])
    center = average(corners)
    normal = normal_of(corners)
    to_eye = lens.eye() - center
    if normal.dot(to_eye) <= 0.0 { continue }

    blank = Facet {
      pixels: [],
      distance: to_eye.length(),
      light: light_on(normal, lens),
      is_trim: face.is_trim,
    }

    lower = part_on_side(corners, is_upper: false)
    upper = part_on_side(corners, is_upper: true)
    if not lower.is_empty() {
      result.below.push(Facet { ..blank, pixels: lower.map(p => lens.project(p)) })
    }

    if not upper.is_empty() {
      result.above.push(Facet { ..blank, pixels: upper.map(p => lens.project(p)) })
    }
  }

  result.below.sort_with((a, b) => a.distance > b.distance)
  result.above.sort_with((a, b) => a.distance > b.distance)
  result
}

// The cross of the diagonals suits a quad that isn't flat, and works for a triangle too.
fn normal_of(corners: [Point3]) -> Point3 {
  (corners[2] - corners[0]).cross(corners[corners.size - 1] - corners[1]).normalize_or_zero()
}

// The lamp is over the viewer's left shoulder, so the solid is well lit from every side.
fn light_on(normal: Point3, lens: Lens) -> F64 {
  seen = vec3(normal.dot(lens.right), normal.dot(lens.up), normal.dot(lens.back))
  diffuse = 0.5 + 0.5 * seen.dot(vec3(-0.48, 0.64, 0.6))
  gleam = max(seen.dot(vec3(-0.27, 0.36, 0.893)), 0.0).powi(24)
  diffuse * diffuse + 0.22 * gleam
}

fn part_on_side(corners: [Point3], is_upper: Bool) -> List<Point3> {
  var part = List<Point3>()
  for i, from in corners {
    to = corners[(i + 1) % corners.size]
    if is_above(from) == is_upper { part.push(from) }
    if is_above(from) and not is_above(to) { part.push(Point3.of(meeting_point(from, to), 0.0)) }
    if is_above(to) and not is_above(from) { part.push(Point3.of(meeting_point(to, from), 0.0)) }
  }

  part
}
