// Builds a mesh by stretching a skin over a row of rings.
import math { tau }
import vectors { vec2, vec3 }
import ../points { Point3, polygon }
import ./mesh { Face, Mesh }

// Spins a profile of (radius, height) pairs round the z axis. It starts and ends on the axis, and
// sets out from the bottom.
pub fn lathe(profile: [(F64, F64)], sides: Size) -> Mesh {
  // Half a side's turn puts the middle of a face on the x axis, where a handle can grow.
  turn = tau / F64(2 * sides)
  rings = profile[1..profile.size - 1].map(((radius, height)) => {
    polygon(vec2(0.0, 0.0), radius, sides, turn: turn).map(point => Point3.of(point, height))
  })

  capped(rings, vec3(0.0, 0.0, profile[0].1), vec3(0.0, 0.0, profile[profile.size - 1].1))
}

// A round tube along a closed curve, which is given by the angle along it. The curve must never run
// straight up or down.
pub fn hoop(steps: Size, radius: F64, sides: Size, curve: fn(F64) -> Point3) -> Mesh {
  path = List.filled_by(steps, i => curve(tau * F64(i) / F64(steps)))
  var mesh = Mesh {}, rings = List<List<Int>>()
  for i, center in path {
    along = path[(i + 1) % steps] - path[(i + steps - 1) % steps]
    rings.push(mesh.add_points(ring_round(center, along, radius, sides)))
  }

  for i, ring in rings { mesh.join_rings(ring, rings[(i + 1) % steps]) }
  mesh
}

// A round tube with blunt ends, along pairs of a center and a radius. The same goes for its path.
pub fn tube(path: [(Point3, F64)], sides: Size) -> Mesh {
  last = path.size - 1
  rings = List.filled_by(path.size, i => {
    along = path[min(i + 1, last)].0 - path[max(i - 1, 0)].0
    ring_round(path[i].0, along, path[i].1, sides)
  })

  capped(rings, path[0].0, path[last].0)
}

fn ring_round(center: Point3, along: Point3, radius: F64, sides: Size) -> List<Point3> {
  across = vec3(0.0, 0.0, 1.0).cross(along).normalize_or_zero()
  up = along.cross(across).normalize_or_zero()
  polygon(vec2(0.0, 0.0), radius, sides).map(point => center + across * point.x + up * point.y)
}

fn capped(rings: [List<Point3>], start: Point3, end: Point3) -> Mesh {
  var mesh = Mesh {}, added = List<List<Int>>()
  for ring in rings { added.push(mesh.add_points(ring)) }
  for i in 1..added.size { mesh.join_rings(added[i - 1], added[i]) }
  add_cap(edit mesh, added[0].reversed(), start)
  add_cap(edit mesh, added[added.size - 1], end)
  mesh
}

fn add_cap(edit mesh: Mesh, ring: [Int], tip: Point3) {
  apex = mesh.add_point(tip)
  for i, corner in ring {
    mesh.faces.push(Face { corners: [corner, ring[(i + 1) % ring.size], apex] })
  }
}
