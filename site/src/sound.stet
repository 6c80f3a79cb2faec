// Soft bells. A note sounds whenever the slice gains or loses a piece or a hole, so each solid
// plays its own tune.
import browser
import ./preferences
import ./rules/slice { Counts }
import ./rules/verdict { Stars, Verdict }

const lowest_note = 220.0
const pentatonic_scale = [0, 2, 4, 7, 9]

// It's a port so that a test can hear which notes are played.
pub port Speaker {
  play(step: Size, volume: F64, delay: F64)
}

pub data WebAudio {}

pub WebAudio is Speaker {
  fn play(self, step: Size, volume: F64, delay: F64) { sound_note(step, volume, delay) }
}

// A browser allows sound only after a click or a key press, so this is made for the first note.
var audio: AudioContext? = none

pub fn play_call() { ring(0, volume: 0.08) }

pub fn play_counts(counts: Counts) { ring(counts.pieces + 3 * counts.holes, volume: 0.1) }

pub fn play_verdict(verdict: Verdict) {
  for i, step in tune_for(verdict.stars()) { ring(step, volume: 0.16, delay: 0.13 * F64(i)) }
}

// The tune rises by a note for each star, and falls if there are none.
table tune_for(stars: Stars) -> List<Size> {
  0    => [2, 0]
  1    => [5, 7]
  2    => [5, 7, 8]
  else => [5, 7, 8, 10]
}

fn ring(step: Size, volume: F64, delay: F64 = 0.0) {
  if preferences.chosen.has_sound { Speaker.play(step, volume, delay) }
}

fn sound_note(step: Size, volume: F64, delay: F64) {
  if @audio is none and window.supports("AudioContext") { @audio = AudioContext() }
  context = @audio else return
  semitones = 12 * min(step / 5, 3) + pentatonic_scale[step % 5]
  tone = OscillatorNode(
    context,
    frequency: lowest_note * (F64(semitones) / 12.0).exp2(),
    type: :triangle,
  )
  start = context.current_time + delay
  loudness = GainNode(context, gain: 0.0)
  loudness.gain.set_value_at_time(0.0, start)
  loudness.gain.linear_ramp_to_value_at_time(volume, start + 0.01)
  loudness.gain.exponential_ramp_to_value_at_time(0.001, start + 1.1)
  tone.connect(loudness)
  loudness.connect(context.destination)
  tone.start(start)
  tone.stop(start + 1.1)
}
