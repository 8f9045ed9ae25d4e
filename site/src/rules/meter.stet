// Musical time. Olives move in steps, of which a tick has a whole number. The tempo only says how
// fast the steps go by, so changing it never changes a path.

pub const steps_per_tick = 16
pub const ticks_per_beat = 4
pub const beats_per_loop = 8
pub const ticks_per_loop: Int = beats_per_loop * ticks_per_beat
pub const steps_per_beat: Int = ticks_per_beat * steps_per_tick
pub const steps_per_loop: Int = ticks_per_loop * steps_per_tick

// Beats a minute.
pub type Tempo = Int where 60 <= it <= 160

pub type LoopTick = Int where 0 <= it < ticks_per_loop

// The time from one of a branch's olives to the next.
pub table Interval | ticks: Int | label: Str {
  one_beat         | 4          | "An olive every beat"
  two_beats        | 8          | "An olive every 2 beats"
  four_beats       | 16         | "An olive every 4 beats"
  eight_beats      | 32         | "An olive every 8 beats"
}

// A branch stays regular where the loop comes round, and its olives all pass a beat's mark on a
// beat.
claim every interval: Interval {
  ticks_per_loop % interval.ticks == 0 and interval.ticks % ticks_per_beat == 0
}

pub fn Interval.steps(self) -> Int { @ticks * steps_per_tick }

pub fn nearest_tick(step: Int) -> Int { (step + steps_per_tick / 2).floor_div(steps_per_tick) }
