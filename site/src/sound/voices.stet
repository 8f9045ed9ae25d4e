// Each olive's tone is a few sine waves that die away at their own rates.
import ../rules/grove { Variety }

// `ratio` multiplies the net's frequency, and `seconds` is how long the wave takes to fade.
pub data Partial { ratio: F64, level: F64, seconds: F64 }

pub fn partials_of(variety: Variety) -> List<Partial> {
  match variety {
    // A string has whole-number overtones.
    :kalamata => [
      wave(1.0, 0.8, 2.4), wave(2.0, 0.5, 1.6), wave(3.0, 0.26, 1.0), wave(4.0, 0.14, 0.6),
      wave(5.0, 0.08, 0.35),
    ]
    // A marimba's bar is carved to ring two octaves up.
    :picual => [wave(1.0, 1.1, 1.2), wave(4.0, 0.3, 0.3), wave(9.9, 0.07, 0.07)]
    // Two waves that are almost in tune make a bell shimmer.
    :arbequina => [
      wave(1.0, 0.45, 2.8), wave(1.003, 0.2, 2.4), wave(2.0, 0.12, 1.5), wave(2.76, 0.09, 0.7),
      wave(5.4, 0.04, 0.3),
    ]
    // A tine has one high, brief overtone.
    :cerignola => [wave(1.0, 0.95, 1.8), wave(2.0, 0.14, 0.6), wave(6.27, 0.16, 0.14)]
  }
}

fn wave(ratio: F64, level: F64, seconds: F64) -> Partial { Partial { ratio, level, seconds } }
