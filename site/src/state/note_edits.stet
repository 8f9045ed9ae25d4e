// What the player can ask of the notes on the timeline. Each of these only makes a proposal.
import ../rules/meter { LoopTick, steps_per_tick }
import ../rules/score { Note }
import ../rules/snapping { snapped }
import ../rules/transposing { stays_in_scale }
import ../rules/tuning { Pitch }
import ./legibility
import ./notices
import ./proposal { Wish, as_shown }

fn ask(wish: Wish) {
  proposal.ask(wish)
  legibility.show_new_words()
}

// Taking hold of another note forgets all about the last one, even a drag that never ended.
pub fn hold(note: Note) {
  if proposal.held == note { return }
  proposal.cancel()
  ask(:hold(note))
}

// The tick counts from the olive's drop.
pub fn move(note: Note, tick: Int) {
  hold(note)
  ask(if tick * steps_per_tick == note.age { :hold(note) } else { :move(note, tick) })
}

pub fn nudge_later(note: Note) { move(note, as_shown(note).age.floor_div(steps_per_tick) + 1) }
pub fn nudge_earlier(note: Note) { move(note, as_shown(note).age.ceil_div(steps_per_tick) - 1) }

// A move that's already proposed may now come to something else.
pub fn keep_later_notes(is_on: Bool) {
  proposal.keep_later_notes(is_on)
  legibility.scroll_to_words()
}

pub fn write(branch: Size, tick: LoopTick) {
  proposal.cancel()
  ask(:write(branch, tick, none))
}

// Goes up or down the scale from the pitch that's shown.
pub fn retune(steps: Int) {
  if proposal.wish is some(:write(branch, tick, _)) and proposal.new_pitch() is some(shown) {
    return ask(:write(branch, tick, Pitch.of(shown + steps) else return))
  }

  note = proposal.held else return
  pitch = Pitch.of(as_shown(note).pitch + steps) else return
  proposal.grip(false)
  ask(if pitch == note.pitch { :hold(note) } else { :retune(note, pitch) })
}

// A note that's only proposed is simply withdrawn.
pub fn erase() {
  proposal.grip(false)
  ask(:erase(proposal.held else return proposal.cancel()))
}

// Presses on one lane add up.
pub fn transpose(branch: Size, step: Int) {
  if proposal.current.flights[branch].bounces.is_empty() { return }
  so_far: Int? = if proposal.wish is some(:transpose(lane, steps)) and lane == branch {
    steps
  } else {
    none
  }

  total = (so_far else 0) + step
  if not stays_in_scale(proposal.current, branch, total) {
    return notices.report_scale_end(branch, step > 0)
  }

  if so_far is none { proposal.cancel() }
  ask(:transpose(branch, total))
}

pub fn snap(branch: Size) {
  proposal.cancel()
  score = proposal.current
  tidy = snapped(score, branch).flights[branch].bounces
  for i, bounce in score.flights[branch].bounces {
    if tidy[i] == bounce { continue }
    note = score.note(branch, i, score.grove.branches[branch].first_drop())
    ask(:snap(note, tidy[i].step / steps_per_tick))
    return
  }

  notices.report_hollow_notes(score, branch)
}
