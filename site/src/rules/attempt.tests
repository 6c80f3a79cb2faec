import vectors { vec3 }
import ./pass { Pass, Tumble }

fn attempt_at_cube() -> Attempt {
  tumble = Tumble { down: vec3(1.0, 1.0, 1.0), height: 0.0, spin: vec3(0.0, 0.0, 0.5) }
  Attempt(Frozen.of(Request(Pass(:cube, tumble), 300)))
}

test "a press at the requested tick is perfect, and nothing changes it afterward" {
  var attempt = attempt_at_cube()
  attempt.advance(300)
  expect attempt.keep() == Verdict.scored(100)
  attempt.advance(1000)
  expect attempt.keep() is none
  expect attempt.tick == 300 and attempt.outcome == :kept(:scored(100))
}

test "a press on an empty plane is ignored" {
  var attempt = attempt_at_cube()
  expect attempt.keep() is none and not attempt.is_over()
}

test "a visitor that's never stopped is missed" {
  var attempt = attempt_at_cube()
  attempt.advance(599)
  expect not attempt.is_over()
  attempt.advance(5)
  expect attempt.outcome == :missed and attempt.keep() is none
}
