test "from straight above, the plane is a map with north at the top" {
  lens = Camera { span: 2.0 }.lens(800.0, 400.0)
  expect (lens.project(vec3(1.0, 2.0, 0.0)) - vec2(500.0, 0.0)).length() < 1e-9
}

test "once the camera has swung out, higher things are higher in the picture" {
  lens = Camera { tilt: 1.1, span: 2.0 }.lens(800.0, 400.0)
  expect lens.project(vec3(0.0, 0.0, 1.0)).y < 200.0 < lens.project(vec3(0.0, 0.0, -1.0)).y
}

test "a pixel leads back to the place that's seen there" {
  lens = Camera { yaw: each(0.0, 2.0), tilt: each(0.0, 1.2), span: 3.0 }.lens(800.0, 600.0)
  place = lens.place_at(lens.project(vec3(1.5, -2.0, 0.0))) else panic("it's below the horizon")
  expect (place - vec2(1.5, -2.0)).length() < 1e-9
}
