// Works out the drum's sound, a sample at a time.
import math { tau }
import random
import ./stroke { Spot, zone_of }

pub const sample_rate = 48_000
const hit_seconds = 0.5

// One way of vibrating. Its level falls to about a third in `decay` seconds.
data Mode { hertz: F64, level: F64, decay: F64 }

// A round head's overtones aren't multiples of its lowest note. The center brings out that note,
// and the edge brings out the ones that ring.
table Overtone | hertz: F64 | at_center: F64 | at_edge: F64 | decay: F64 {
  first        | 188.0      | 0.50           | 0.06         | 0.040
  second       | 299.0      | 0.10           | 0.13         | 0.070
  third        | 402.0      | 0.02           | 0.10         | 0.085
  fourth       | 432.0      | 0.14           | 0.04         | 0.030
  fifth        | 549.0      | 0.02           | 0.10         | 0.080
  sixth        | 763.0      | 0.01           | 0.08         | 0.065
  seventh      | 1015.0     | 0.01           | 0.06         | 0.045
}

const rim_modes = [
  Mode { hertz: 470.0, level: 0.22, decay: 0.022 },
  Mode { hertz: 1180.0, level: 0.26, decay: 0.016 },
  Mode { hertz: 1790.0, level: 0.24, decay: 0.020 },
  Mode { hertz: 3260.0, level: 0.14, decay: 0.012 },
]

fn blend(at_center: F64, at_edge: F64, spot: Spot) -> F64 {
  at_center + (at_edge - at_center) * F64(spot) / 100.0
}

fn silence(seconds: F64) -> List<F32> {
  List.filled((seconds * F64(sample_rate)).round().to_int_clamped(), F32(0))
}

// Each sample of a fading sine follows from the two before it, which is far quicker than `sin`.
fn add_ring(edit samples: [F32], mode: Mode) {
  step = tau * mode.hertz / F64(sample_rate)
  fade = fade_per_sample(mode.decay)
  feedback = 2.0 * fade * step.cos()
  var current = 0.0, next = mode.level * fade * step.sin()
  for edit sample in samples {
    sample += F32(current)
    (current, next) = (next, feedback * next - fade * fade * current)
  }
}

// Noise with its rumble and its hiss taken off, as the difference of two running averages.
fn add_rattle(edit samples: [F32], level: F64, decay: F64, edit rng: random.Rng) {
  fade = fade_per_sample(decay)
  var loudness = level, quick = 0.0, slow = 0.0
  for edit sample in samples {
    noise = 2.0 * rng.float() - 1.0
    quick += 0.6 * (noise - quick)
    slow += 0.14 * (noise - slow)
    sample += F32(loudness * (quick - slow))
    loudness *= fade
  }
}

fn fade_per_sample(decay: F64) -> F64 { (-1.0 / (decay * F64(sample_rate))).exp() }

// One landing at full strength. Each seed rattles the wires a little differently.
pub fn hit(spot: Spot, seed: Int) -> List<F32> {
  var samples = silence(hit_seconds), rng = random.new(seed)
  add_rattle(edit samples, 0.5, 0.003, edit rng)
  if zone_of(spot) == :rim {
    for mode in rim_modes { add_ring(edit samples, mode) }
    return samples
  }

  for tone in Overtone.all {
    level = blend(tone.at_center, tone.at_edge, spot)
    add_ring(edit samples, Mode { hertz: tone.hertz, level, decay: tone.decay })
  }

  add_rattle(edit samples, blend(0.7, 0.28, spot), blend(0.058, 0.04, spot), edit rng)
  samples
}

// The echo that a small room gives back to one sharp sound.
pub fn room(seed: Int) -> List<F32> {
  var samples = silence(0.7), rng = random.new(seed)
  add_rattle(edit samples, 1.0, 0.11, edit rng)
  samples
}

// One bar of a metronome, whose first click is higher.
pub fn clicks(clicks_in_bar: Int, beats_a_minute: Int) -> List<F32> {
  var bar = List<F32>()
  for beat in 0..clicks_in_bar {
    var samples = silence(60.0 / F64(beats_a_minute))
    add_ring(edit samples, Mode {
      hertz: if beat == 0 { 1320.0 } else { 880.0 },
      level: 0.6,
      decay: 0.015,
    })

    bar.append(samples)
  }

  bar
}
