// Runs the loop.
import ../rules/damping { DampedNote, with_damping }
import ../rules/geometry { pixel }
import ../rules/grove { Net, Variety, width }
import ../rules/pace { Pace, next_sounding }
import ../sound/speaker { Speaker, Strike, now }
import ./editor
import ./proposal

// Notes are sent this many seconds early, so that a slow frame can't make them late.
const lookahead = 0.2

pub var is_playing = false

// How many steps have been played, as of the latest frame.
pub var position = 0.0

var pace = Pace { step: 0.0, seconds: 0.0, tempo: 96 }
var first_unsent_step = 0

live tempo = editor.grove.tempo
live damped_notes = with_damping(proposal.sounding.notes())

pub fn toggle() {
  @is_playing = not @is_playing
  if @is_playing { Speaker.wake() } else { @position = @pace.step_at(now()) }
  @pace = Pace { step: @position, seconds: now(), tempo: @tempo }
}

task animate {
  run while @is_playing

  loop {
    _ = await Window.next_frame()
    @position = @pace.step_at(now())
  }
}

// This goes by a timer, since a hidden tab gets no frames.
task keep_sounding {
  run while @is_playing
  restart on @tempo

  @pace = Pace { step: @pace.step_at(now()), seconds: now(), tempo: @tempo }
  loop {
    // Notes that were missed, as when the computer sleeps, are left out.
    from = max(@first_unsent_step, @pace.step_at(now() - lookahead).to_int_clamped())
    @first_unsent_step = max(from, @pace.step_at(now() + lookahead).to_int_clamped())
    send_notes(from, @first_unsent_step)
    await sleep(30ms)
  }
}

fn send_notes(from: Int, to: Int) {
  score = proposal.sounding
  for DampedNote { note, ringing } in @damped_notes {
    step = next_sounding(note, from)
    if step >= to { continue }
    loudness = min(0.35 + F64(note.force) / 450.0, 1.0)
    strike(
      score.grove.nets[note.net],
      score.grove.branches[note.branch].variety,
      loudness,
      @pace.time_of(step),
      damped_after: @pace.time_of(step + ringing) - @pace.time_of(step),
    )
  }
}

// Sounds the selected net at once, so that it can be tuned by ear.
pub fn pluck_selected() {
  some(:net(index)) = editor.selected else return
  Speaker.wake()
  strike(editor.grove.nets[index], editor.score.player_of(index) else :kalamata, 0.5, now())
}

fn strike(net: Net, variety: Variety, loudness: F64, time: F64, damped_after: F64? = none) {
  pan = F64(net.middle.x) / F64(width * pixel) - 0.5
  Speaker.play(Strike {
    variety,
    hertz: editor.grove.hour.hertz(net.pitch),
    loudness,
    pan,
    time,
    damped_after,
  })
}
