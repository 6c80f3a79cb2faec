// When the fog falls on a round of the trial.
import random
import ./candidate { Candidate }
import ./pass { Tick }

pub const round_count = 5

pub type RoundNumber = Int where 1 <= it <= round_count

const gathering_ticks = 15

pub type Fog { pub readonly fall: Tick }

pub fn Fog.new(candidate: Candidate, round: RoundNumber) -> Fog {
  claim 10 * round <= candidate.first_accepted - result.fall <= 20 * round

  // No slice that can be seen would be accepted, and there's always a second or more to watch.
  claim every tick: Tick {
    result.hides(tick) or not candidate.commission.request.verdict_at(tick).is_accepted()
  }

  claim result.fall >= 60

  // The traveler's pass and request come from other streams.
  var rng = random.stream(candidate.number, 2)
  Fog { fall: candidate.first_accepted - 10 * round - rng.below(10 * round + 1) }
}

pub fn Fog.hides(self, tick: Tick) -> Bool { tick >= @fall }

// This runs from 0 in clear air to 1 at the fall.
pub fn Fog.thickness_at(self, tick: Tick) -> F64 {
  (1.0 - F64(@fall - tick) / F64(gathering_ticks + 1)).clamp(0.0, 1.0)
}
