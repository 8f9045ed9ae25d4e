// Converts between the clock and the loop's steps.
import ./meter { Tempo, steps_per_beat, steps_per_loop }
import ./score { Note }

// The loop was at `step` when the clock read `seconds`, and has kept this tempo since.
pub data Pace { step: F64, seconds: F64, tempo: Tempo }

fn Pace.steps_a_second(self) -> F64 { F64(@tempo * steps_per_beat) / 60.0 }

pub fn Pace.step_at(self, seconds: F64) -> F64 { @step + (seconds - @seconds) * @steps_a_second() }
pub fn Pace.time_of(self, step: Int) -> F64 { @seconds + (F64(step) - @step) / @steps_a_second() }

// The first step at which a note sounds, from `from` on. These steps go on counting past the end of
// the loop.
pub fn next_sounding(note: Note, from: Int) -> Int {
  claim from <= result < from + steps_per_loop
  claim result.floor_mod(steps_per_loop) == note.step()

  from + (note.step() - from).floor_mod(steps_per_loop)
}
