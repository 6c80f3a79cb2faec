import vectors { vec2 }
import ./shapes { circle, corners, hole, shape, winding }

fn letter_l() -> Slice {
  corners([(0.0, 0.0), (1.0, 0.0), (1.0, 0.4), (0.4, 0.4), (0.4, 2.0), (0.0, 2.0)])
}

test "size counts" {
  expect best_fit(shape([circle(0.0, 1.0)]), shape([circle(0.0, 2.0)])).likeness == 25
  expect best_fit(shape([circle(0.0, 1.0)]), shape([circle(3.0, 0.9)])).likeness == 81
}

test "a square covers 2/pi of the circle through its corners" {
  square = corners([(1.0, 0.0), (0.0, 1.0), (-1.0, 0.0), (0.0, -1.0)])
  expect best_fit(square, shape([circle(0.0, 1.0)])).likeness == 64
}

test "a hole isn't ground" {
  thin = shape([circle(0.0, 1.0), hole(0.0, 0.8)])
  thick = shape([circle(0.0, 1.0), hole(0.0, 0.5)])
  expect best_fit(thin, thick).likeness == 48  // That's 0.36 out of 0.75.
}

test "sliding and turning are free" {
  turn = each(0.0, 0.5, 2.0, 4.4)
  fit = best_fit(letter_l(), letter_l().placed(vec2(3.0, -1.0), turn: turn))
  expect fit.likeness >= 99
  expect fit.turn.is_near(turn, 0.02)
}

test "a pair of wheels loses almost nothing to a turn that falls between two rays" {
  wheels = shape([circle(-1.1, 0.4), circle(1.1, 0.4)])
  turn = F64(each(1..20)) * 0.1
  expect best_fit(wheels, wheels.placed(Point2.zero(), turn: turn.to_radians())).likeness >= 98
}

test "a mirror image is another shape" {
  mirrored = corners([(0.0, 0.0), (0.0, 2.0), (-0.4, 2.0), (-0.4, 0.4), (-1.0, 0.4), (-1.0, 0.0)])
  expect best_fit(letter_l(), mirrored).likeness < 80
}

test "nothing is like nothing" {
  expect best_fit(Slice {}, letter_l()).likeness == 0
  expect best_fit(Slice {}, Slice {}).likeness == 0
}

test "the likeness agrees with counting the squares of a grid" {
  shapes = [
    letter_l(),
    shape([circle(-0.7, 0.5), circle(0.6, 0.4)]),
    shape([circle(0.0, 0.9), hole(0.3, 0.4)]),
  ]
  offered = shapes[each(0..3)]
  wanted = shapes[each(0..3)].placed(Point2.zero())
  fit = best_fit(offered, wanted)
  turned = offered.placed(Point2.zero(), turn: fit.turn)
  var both = 0, either = 0
  for row in -50..50 {
    for column in -50..50 {
      point = vec2(F64(column) + 0.31, F64(row) + 0.57) * 0.03
      covers = winding(turned, point) + winding(wanted, point)
      if covers == 2 { both += 1 }
      if covers >= 1 { either += 1 }
    }
  }

  expect F64(fit.likeness).is_near(100.0 * F64(both) / F64(either), 2.0)
}
