// The pass that the welcome screen shows from outside, and so one that nobody may ask for.
import vectors { vec3 }
import ./pass { Pass, Tumble }

// The teacup lies on its side, so it never makes a pen. It spins more slowly than any traveler's.
pub const welcome_tumble = Tumble {
  down: vec3(-1.0, 0.25, 0.1),
  height: 0.05,
  spin: vec3(0.1, 0.1, 0.25),
}

pub fn welcome_pass() -> Pass {
  claim identical(result.tumble, welcome_tumble)

  Pass(:teacup, welcome_tumble)
}
