test "every edge of a solid has one triangle on each side" {
  solid = each(Solid.all)
  var edges = Set<(Int, Int)>()
  for triangle in solid.mesh().triangles() {
    for edge in [(triangle.a, triangle.b), (triangle.b, triangle.c), (triangle.c, triangle.a)] {
      expect not edges.has(edge)
      edges.add(edge)
    }
  }

  for (from, to) in edges { expect edges.has((to, from)) }
}

test "a solid faces outward and stays within reach" {
  solid = each(Solid.all)
  mesh = solid.mesh()
  expect mesh.volume() > 0.3
  expect mesh.points.all(point => point.length() <= reach + 1e-9)
}

// Euler's number is 2 for each separate part, less 2 for each way through it.
table euler_number(solid: Solid) -> Int {
  :finger or :cube or :cone or :hand or :mushroom => 2
  :ring or :teacup or :teapot or :knot or :links  => 0
  :button                                         => -6
  :sponge                                         => -8
}

test "a solid has as many ways through it as the real thing" {
  solid = each(Solid.all)
  mesh = solid.mesh()
  expect mesh.points.size - mesh.triangles().size / 2 == euler_number(solid)
}

data Span { corners: List<Int>, low: Point3, high: Point3 }

// Whether an edge of one triangle goes through the inside of another.
fn pierces(points: [Point3], corners: [Int], other: [Int]) -> Bool {
  (a, b, c) = (points[other[0]], points[other[1]], points[other[2]])
  normal = (b - a).cross(c - a)
  for i, from in corners {
    to = corners[(i + 1) % 3]
    if other.has(from) or other.has(to) { continue }
    (before, after) = (normal.dot(points[from] - a), normal.dot(points[to] - a))

    // An edge that lies in the triangle's plane only leaves it by rounding.
    if min(before, after) > -1e-14 or max(before, after) < 1e-14 { continue }
    at = points[from] + (points[to] - points[from]) * (before / (before - after))
    if [(a, b), (b, c), (c, a)].all(((p, q)) => (q - p).cross(at - p).dot(normal) > 0.0) {
      return true
    }
  }

  false
}

fn passes_through_itself(mesh: Mesh) -> Bool {
  var spans = mesh.triangles().map(triangle => {
    (a, b, c) = (mesh.points[triangle.a], mesh.points[triangle.b], mesh.points[triangle.c])
    Span {
      corners: [triangle.a, triangle.b, triangle.c],
      low: a.min(b).min(c),
      high: a.max(b).max(c),
    }
  })

  spans.sort_with((a, b) => a.low.x < b.low.x)
  for i, one in spans {
    for other in spans[i + 1..] {
      if other.low.x > one.high.x { break }
      if other.low.y > one.high.y or one.low.y > other.high.y { continue }
      if pierces(mesh.points, one.corners, other.corners) { return true }
      if pierces(mesh.points, other.corners, one.corners) { return true }
    }
  }

  false
}

// If one did, its outlines would cross, and counting them wouldn't give its pieces and holes.
test "no solid passes through itself" { expect not passes_through_itself(each(Solid.all).mesh()) }

test "two cubes that overlap by a hair are seen to" {
  cube = blocks(["#"])
  for (gap, is_seen) in [(-0.001, true), (0.001, false)] {
    other = cube.warped(at => at + vec3(1.0 + gap, 0.3, 0.2))
    expect passes_through_itself(cube.beside(other)) == is_seen
  }
}
