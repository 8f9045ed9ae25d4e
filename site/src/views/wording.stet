// How the page speaks of musical time.
import ../rules/changes { Fate }
import ../rules/meter { steps_per_tick, ticks_per_beat, ticks_per_loop, nearest_tick }

const quarters: List<Text> = ["", "¼", "½", "¾"]

pub fn beat_name(step: Int) -> Text {
  tick = nearest_tick(step).floor_mod(ticks_per_loop)
  "beat {tick / ticks_per_beat + 1}{quarters[tick % ticks_per_beat]}"
}

pub fn when(step: Int) -> Text {
  "{if step % steps_per_tick == 0 { "on" } else { "near" }} {beat_name(step)}"
}

pub fn fate_words(fate: Fate) -> Text {
  match fate {
    :kept => "keeps its time"
    :shifted(steps) => "{ticks_in(steps.abs())} {if steps < 0 { "sooner" } else { "later" }}"
    :lost => "lost"
    :added => "new"
  }
}

fn ticks_in(steps: Int) -> Text {
  if steps == steps_per_tick { return "1 tick" }
  "{(F64(steps) / F64(steps_per_tick)).round_to(1)} ticks"
}

expect fate_words(:shifted(-16)) == "1 tick sooner"
  and fate_words(:shifted(40)) == "2.5 ticks later"

expect when(0) == "on beat 1" and when(100) == "near beat 2½" and when(511) == "near beat 1"
