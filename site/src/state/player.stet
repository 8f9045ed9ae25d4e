// Runs the loop.
import ../rules/pace { Pace }
import ./editor

pub var is_playing = false

// How many steps have been played, as of the latest frame.
pub var position = 0.0

var pace = Pace { step: 0.0, seconds: 0.0, tempo: 96 }

live tempo = editor.grove.tempo

pub fn toggle() {
  @is_playing = not @is_playing
  @pace = Pace { step: @position, seconds: now(), tempo: @tempo }
}

fn now() -> F64 { F64(Clock.monotonic_micros()) / 1e6 }

task animate {
  run while @is_playing
  restart on @tempo

  @pace = Pace { step: @pace.step_at(now()), seconds: now(), tempo: @tempo }
  loop {
    _ = await Window.next_frame()
    @position = @pace.step_at(now())
  }
}
