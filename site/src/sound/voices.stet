// Each olive's tone is a few sine waves that die away at their own rates.
import math { tau }
import ../rules/grove { Variety }
import ./speaker { Strike }

// These are in seconds.
const attack = 0.004
const damping_time = 0.05

// A wave ends when it has faded to this level.
const faintest = 0.0005

// `ratio` multiplies the net's frequency, and `seconds` is how long the wave takes to fade.
data Partial { ratio: F64, level: F64, seconds: F64 }

fn partials_of(variety: Variety) -> List<Partial> {
  match variety {
    // A string has whole-number overtones.
    :kalamata => [
      wave(1.0, 0.8, 2.4), wave(2.0, 0.5, 1.6), wave(3.0, 0.26, 1.0), wave(4.0, 0.14, 0.6),
      wave(5.0, 0.08, 0.35),
    ]
    // A marimba's bar is carved to ring two octaves up.
    :picual => [wave(1.0, 1.1, 1.2), wave(4.0, 0.3, 0.3), wave(9.9, 0.07, 0.07)]
    // Two waves that are almost in tune make a bell shimmer.
    :arbequina => [
      wave(1.0, 0.45, 2.8), wave(1.003, 0.2, 2.4), wave(2.0, 0.12, 1.5), wave(2.76, 0.09, 0.7),
      wave(5.4, 0.04, 0.3),
    ]
    // A tine has one high, brief overtone.
    :cerignola => [wave(1.0, 0.95, 1.8), wave(2.0, 0.14, 0.6), wave(6.27, 0.16, 0.14)]
  }
}

fn wave(ratio: F64, level: F64, seconds: F64) -> Partial { Partial { ratio, level, seconds } }

// The sound of one note, at `rate` samples a second.
pub fn samples_of(strike: Strike, rate: F64) -> List<F32> {
  partials = partials_of(strike.variety)
  whole = partials.map(partial => count_in(partial.seconds, rate)).max() else 0
  damped = strike.damped_after.map(seconds => count_in(seconds, rate)) else whole
  fade = count_in(damping_time, rate)

  var samples = List.filled(min(whole, damped + fade), F32(0.0))
  for partial in partials { add_wave(edit samples, strike, partial, rate) }
  for i in damped..samples.size { samples[i] *= F32(1.0 - F64(i - damped) / F64(fade)) }
  samples
}

fn count_in(seconds: F64, rate: F64) -> Int { (seconds * rate).round().to_int_clamped() }

fn add_wave(edit samples: [F32], strike: Strike, partial: Partial, rate: F64) {
  hertz = strike.hertz * partial.ratio

  // The device can't play a wave this high, which would come out at another pitch.
  if hertz >= rate / 2.0 { return }

  (rise, end) = (count_in(attack, rate), count_in(partial.seconds, rate))
  var level = partial.level * strike.loudness
  decay = (faintest / level).pow(1.0 / F64(end - rise))

  // Each point of a sine wave follows from the two before it, which is much quicker than `sin`.
  turn = tau * hertz / rate
  pull = 2.0 * turn.cos()
  var previous = -turn.sin(), sine = 0.0
  for i in 0..min(end, samples.size) {
    samples[i] += F32(sine * if i < rise { level * F64(i) / F64(rise) } else { level })
    if i >= rise { level *= decay }
    (previous, sine) = (sine, pull * sine - previous)
  }
}
