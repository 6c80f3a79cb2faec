import ../solids/blocks { blocks }
import ./camera { Camera }

test "from above, only the top of a cube shows" {
  cube = blocks(["#"])
  seen = halves(cube.points, cube.faces, Camera { span: 2.0 }.lens(400.0, 400.0))
  expect seen.above.size == 1 and seen.below.is_empty()
}

test "from a corner, the plane splits the two sides that show" {
  cube = blocks(["#"])
  lens = Camera { yaw: 0.7, tilt: 1.0, span: 2.0 }.lens(400.0, 400.0)
  seen = halves(cube.points, cube.faces, lens)
  expect seen.above.size == 3 and seen.below.size == 2
  expect seen.above[0].distance >= seen.above[1].distance >= seen.above[2].distance
}
