import vectors { vec3 }
import extra/space { Quat }
import ../solids/blocks { blocks }
import ../solids/mesh { Mesh }
import ./slice { Counts }
import ./survey { counts_of, survey }

fn cut_at(mesh: Mesh, height: F64) -> Slice {
  cut(mesh.points.map(point => point - vec3(0.0, 0.0, height)), mesh.triangles())
}

fn on_its_corner(mesh: Mesh) -> Mesh {
  turn = Quat.rotation_between(vec3(1.0, 1.0, 1.0), vec3(0.0, 0.0, 1.0)) else panic("no turn")
  mesh.warped(point => turn.rotate(point))
}

test "a level cube gives a square, and nothing once it's clear of the plane" {
  cube = blocks(["#"])
  expect cut_at(cube, 0.2).counts() == Counts { pieces: 1, holes: 0 }
  expect cut_at(cube, 0.2).area().is_near(1.0, 1e-12)
  expect cut_at(cube, 0.6).is_empty() and cut_at(cube, -0.6).is_empty()
}

test "a cube on its corner gives a regular hexagon halfway, and a triangle near the tip" {
  cube = on_its_corner(blocks(["#"]))
  root3 = F64(3).sqrt()
  expect cut_at(cube, 0.0).area().is_near(3.0 * root3 / 4.0, 1e-12)

  // At a depth d below the tip, the triangle's sides are d times the root of 6.
  expect cut_at(cube, root3 / 2.0 - 0.1).area().is_near(root3 / 4.0 * 0.06, 1e-12)
}

test "pieces and holes are counted, even an island inside a hole" {
  moat = blocks(["#####/#####/#####/#####/#####", "#####/#...#/#.#.#/#...#/#####"])
  expect cut_at(moat, -0.5).counts() == Counts { pieces: 1, holes: 0 }
  expect cut_at(moat, 0.5).counts() == Counts { pieces: 2, holes: 1 }
  expect cut_at(moat, 0.5).area().is_near(17.0, 1e-12)
}

test "corners that lie exactly in the plane still give closed outlines" {
  stairs = blocks(["###", "#.#"])
  expect cut_at(stairs, 0.0).counts() == Counts { pieces: 2, holes: 0 }
  expect cut_at(stairs, -1.0).area() == 3.0
}

test "a corner that only touches the plane leaves nothing" {
  cube = on_its_corner(blocks(["#"]))
  lowest = cube.points.min_by(point => point.z) else panic("no points")
  expect cut_at(cube, lowest.z).is_empty()
}

test "a pinhole and a crumb are found, both by the cutting and by the survey that checks it" {
  // The frame's hole is shrunk, and the crumb lies beside it. Each is a millionth across.
  frame = blocks(["###/#.#/###"]).warped(at => {
    if at.xy().max_abs_component() < 1.0 { vec3(at.x * 1e-6, at.y * 1e-6, at.z) } else { at }
  })

  mesh = frame.beside(blocks(["#"]).warped(at => at * 1e-6 + vec3(2.0, 0.3, 0.0)))
  expect cut_at(mesh, 0.0).counts() == Counts { pieces: 2, holes: 1 }
  expect counts_of(survey(mesh.points, mesh.triangles())) == Counts { pieces: 2, holes: 1 }
}
