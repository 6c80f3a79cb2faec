// Travelers come without end, and each brings a pass that the player has never seen. A traveler's
// number decides everything about it, so a slice that was kept for one can be cut again.
import random
import vectors { vec3 }
import ../points { Point3 }
import ../solids/solid { Solid }
import ./pass { Pass, Tick, Tumble }
import ./request { Request }
import ./slice { Slice }
import ./verdict { judge }

// A fair request would be accepted for this many ticks on each side of its own.
const leeway = 12

// A piece or a hole that's smaller than this is too easy to overlook.
const least_area = 0.03

// This is much quicker than making the whole pass.
pub fn solid_of(number: Int) -> Solid {
  var rng = random.new(number)
  any_solid(edit rng)
}

pub fn pass_of(number: Int) -> Pass {
  claim result.solid == solid_of(number)

  var rng = random.new(number)
  solid = any_solid(edit rng)
  down = any_direction(edit rng)
  spin = any_direction(edit rng) * (0.35 + 0.45 * rng.float())
  Pass(solid, Tumble { down, height: 0.0, spin })
}

fn any_solid(edit rng: random.Rng) -> Solid { Solid.all[rng.below(Solid.all.size)] }

fn any_direction(edit rng: random.Rng) -> Point3 {
  vec3(rng.normal(), rng.normal(), rng.normal()).normalize() else vec3(0.0, 0.0, 1.0)
}

// Asks for the most intricate slice of the pass that a person can fairly be expected to catch. The
// first two seconds are left out, so that there's time to see how the shape is changing.
pub fn request_of(number: Int) -> Request {
  // The cabinet cuts a traveler's slices from `pass_of`, without working out the request.
  claim identical(result.pass, pass_of(number))

  // This sets every traveler's pass apart from the welcome screen's.
  claim result.pass.tumble.height == 0.0

  pass = pass_of(number)
  var rng = random.stream(number, 1), candidates = List<(Tick, F64)>()
  for tick in 120..=520 by 10 {
    candidates.push((tick, intricacy(pass.slice_at(tick)) + rng.float()))
  }

  candidates.sort_with((a, b) => a.1 > b.1)
  chosen = candidates.map(((tick, _)) => tick).first_where(tick => is_fair(pass, tick))

  // If no moment is fair, the middle of the pass is at least one that really comes.
  Request(pass, chosen else 300)
}

fn intricacy(slice: Slice) -> F64 { F64(slice.counts().pieces + 2 * slice.counts().holes) }

fn is_fair(pass: Pass, tick: Tick) -> Bool {
  wanted = pass.slice_at(tick)
  if wanted.outlines.any(outline => outline.area().abs() < least_area) { return false }

  // The edges of the leeway are the likeliest to fail, so they're tried first.
  for offset in reverse 1..=leeway {
    for near in [tick - offset, tick + offset] {
      if not judge(pass.slice_at(near), wanted).is_accepted() { return false }
    }
  }

  true
}
