// The grove that's being worked on.
import ../rules/score { Score }
import ../rules/tunes { presets }

pub live grove = presets[0].1
pub live score = Score(@grove)
