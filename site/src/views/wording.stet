// How the page speaks of musical time.
import ../rules/meter { steps_per_tick, ticks_per_beat, ticks_per_loop, nearest_tick }

const quarters: List<Text> = ["", "¼", "½", "¾"]

pub fn beat_name(step: Int) -> Text {
  tick = nearest_tick(step).floor_mod(ticks_per_loop)
  "beat {tick / ticks_per_beat + 1}{quarters[tick % ticks_per_beat]}"
}

pub fn when(step: Int) -> Text {
  "{if step % steps_per_tick == 0 { "on" } else { "near" }} {beat_name(step)}"
}

expect when(0) == "on beat 1" and when(100) == "near beat 2½" and when(511) == "near beat 1"
