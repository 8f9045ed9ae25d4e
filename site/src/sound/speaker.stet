// All that the page asks of its sound. Tests listen here.
import ../rules/grove { Variety }

// `loudness` is from 0 to 1, `pan` is from -1 on the left to 1, and `time` is as `now` gives it.
// If the note is still ringing after `damped_after` seconds, it's cut short.
pub data Strike {
  variety: Variety,
  hertz: F64,
  loudness: F64,
  pan: F64,
  time: F64,
  damped_after: F64?,
}

pub port Speaker {
  // A browser only allows sound after a click or a key press, so call this from one.
  wake()
  play(strike: Strike)
}

// The page's clock, in seconds.
pub fn now() -> F64 { F64(Clock.monotonic_micros()) / 1e6 }
