// The state of the reveal's timeline. Nothing here can change what was kept.
import ./rules/pass { Tick, last_tick, ticks_per_second }
import ./rules/request { Request }
import ./rules/verdict { Verdict }

pub const survey_step = 4

var position = 0.0
pub live tick: Tick = @position.to_int_clamped(0, last_tick)
pub var is_playing = false

// What a press would have earned, at every few ticks. It's filled in over several frames, so that
// the swing stays smooth.
pub var survey: List<Verdict> = []

pub fn begin(tick: Tick) {
  seek(tick)
  @survey = []
}

pub fn seek(tick: Int) {
  @position = F64(tick)
  @is_playing = false
}

pub fn play_or_pause() {
  @is_playing = not @is_playing
  if @is_playing and @tick == last_tick { @position = 0.0 }
}

pub fn advance(request: Request, seconds: F64) {
  if @is_playing {
    @position += seconds * F64(ticks_per_second)
    if @tick == last_tick { @is_playing = false }
  }

  for _ in 0..2 {
    next = Tick.of(@survey.size * survey_step) else return
    @survey.push(request.verdict_at(next))
  }
}
