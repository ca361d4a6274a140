// Synthesizes one brass note.
//
// What makes brass sound like brass is that it gets brighter as it gets louder. So each note is a
// series of harmonics that's strongest around a formant, and the formant rises with the breath.
import math { tau }

// `formant` is where a loud note is strongest, in hertz, and `attack` is how many seconds a note
// takes to speak.
pub data Timbre { formant: F64, attack: F64 }

const release_seconds = 0.07

// The breath and the pitch are worked out afresh after this many samples.
const block_size = 16

pub fn frequency_of(pitch: Int) -> F64 { 440.0 * 2.0.pow(F64(pitch - 69) / 12.0) }

pub fn blow(timbre: Timbre, frequency: F64, seconds: F64, loudness: F64, rate: F64) -> List<F64> {
  var samples = List<F64>(), phase = 0.0
  while F64(samples.size) < (seconds + release_seconds) * rate {
    time = F64(samples.size) / rate
    force = loudness * breath(time, seconds, timbre.attack)
    decay = (-frequency / (timbre.formant * (0.3 + 0.7 * force))).exp()
    gain = force / strength(decay)
    advance = tau * frequency * bend(time) / rate
    for _ in 0..block_size {
      samples.push(gain * harmonics(phase, decay))
      phase += advance
    }
  }

  samples
}

// A note starts with a small accent, settles, and dies away once it's over.
fn breath(time: F64, seconds: F64, attack: F64) -> F64 {
  rise = min(time / attack, 1.0)
  accent = 0.8 + 0.2 * (-time / 0.09).exp()
  fall = (1.0 - (time - seconds) / release_seconds).clamp(0.0, 1.0)
  rise * accent * fall * fall
}

// The lips scoop up to the pitch, and a long note grows a little vibrato.
fn bend(time: F64) -> F64 {
  scoop = -0.035 * (-time / 0.018).exp()
  vibrato = 0.004 * ((time - 0.2) / 0.4).clamp(0.0, 1.0) * (tau * 5.4 * time).sin()
  1.0 + scoop + vibrato
}

// The sum of k × decay^k × sin(k × phase) over every harmonic k, in closed form.
fn harmonics(phase: F64, decay: F64) -> F64 {
  spread = 1.0 - 2.0 * decay * phase.cos() + decay * decay
  decay * (1.0 - decay * decay) * phase.sin() / (spread * spread)
}

// The root mean square of those harmonics. Dividing by it keeps low and high notes equally loud.
fn strength(decay: F64) -> F64 {
  square = decay * decay
  (square * (1.0 + square) / (2.0 * (1.0 - square).pow(3.0))).sqrt()
}

expect frequency_of(69) == 440.0 and frequency_of(57) == 220.0

test "the closed form equals the harmonics added one at a time" {
  phase = each(0.1, 1.0, 2.5, 5.0)
  decay = each(0.2, 0.6, 0.85)
  added = List.filled_by(400, k => F64(k) * decay.pow(F64(k)) * (F64(k) * phase).sin()).sum()
  expect (harmonics(phase, decay) - added).abs() < 0.000001
}
