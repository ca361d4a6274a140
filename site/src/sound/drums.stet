// Synthesizes the drummer's two sounds, mostly from noise.
import math { tau }
import random

pub fn snare(loudness: F64, rate: F64) -> List<F64> {
  var rattle = noise(0.22, rate)
  for at, edit sample in rattle {
    time = F64(at) / rate
    skin = (tau * 185.0 * time).sin() * (-time / 0.025).exp()
    sample = loudness * (sample * (-time / 0.04).exp() + skin)
  }

  rattle
}

// The difference between neighboring samples keeps only the top of the noise.
pub fn cymbal(loudness: F64, rate: F64) -> List<F64> {
  hiss = noise(1.6, rate)
  List.filled_by(hiss.size - 1, at => {
    0.5 * loudness * (hiss[at + 1] - hiss[at]) * (-F64(at) / rate / 0.3).exp()
  })
}

fn noise(seconds: F64, rate: F64) -> List<F64> {
  var rng = random.new(1), samples = List<F64>()
  while F64(samples.size) < seconds * rate { samples.push(2.0 * rng.float() - 1.0) }
  samples
}
