test "every edge of a solid has one triangle on each side" {
  solid = each(Solid.all)
  var edges = Set<(Int, Int)>()
  for triangle in solid.mesh().triangles() {
    for edge in [(triangle.a, triangle.b), (triangle.b, triangle.c), (triangle.c, triangle.a)] {
      expect not edges.has(edge)
      edges.add(edge)
    }
  }

  for (from, to) in edges { expect edges.has((to, from)) }
}

test "a solid faces outward and stays within reach" {
  solid = each(Solid.all)
  mesh = solid.mesh()
  expect mesh.volume() > 0.3
  expect mesh.points.all(point => point.length() <= reach + 1e-9)
}

// Euler's number is 2 for each separate part, less 2 for each way through it.
table euler_number(solid: Solid) -> Int {
  :finger or :cube or :cone or :hand or :mushroom => 2
  :ring or :teacup or :teapot or :knot or :links  => 0
  :button                                         => -6
  :sponge                                         => -8
}

test "a solid has as many ways through it as the real thing" {
  solid = each(Solid.all)
  mesh = solid.mesh()
  expect mesh.points.size - mesh.triangles().size / 2 == euler_number(solid)
}
