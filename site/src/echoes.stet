// The fading outlines that a pass leaves behind it. They're kept here, so that they aren't cut
// again in every frame.
import ./game
import ./rules/pass { Tick }
import ./rules/slice { Slice }

const echo_count = 5
const ticks_between = 20

pub data Echo { tick: Tick, slice: Slice }

// This runs from 0, as the echo is left, to 1, as it goes.
pub fn Echo.age_at(self, tick: Tick) -> F64 { F64(tick - @tick) / F64(echo_count * ticks_between) }

// None is cut while none would be painted.
live newest = if game.screen == :watching and not game.round.is_fogged() {
  game.attempt.tick / ticks_between
} else {
  0
}

pub live recent = List.filled_by(min(echo_count, @newest), i => {
  tick = (@newest - i) * ticks_between
  Echo { tick, slice: game.request.pass.slice_at(tick) }
})
