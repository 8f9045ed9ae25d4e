// Editing notes on the timeline. Nothing in the grove changes until a proposal is accepted.
import ../rules/composing { Obstacle, erased, moved, retuned, starting_pitch, written }
import ../rules/edits { snapped }
import ../rules/fit { Refusal, fit, open_ticks }
import ../rules/grove { Grove, Net }
import ../rules/meter { LoopTick, steps_per_tick, ticks_per_loop }
import ../rules/score { Note, Score }
import ../rules/transposing { stays_in_scale, transposed }
import ../rules/tuning { Pitch }
import ./editor
import ./notices
import ./tolerances { least_drag }

// A move's tick counts from the olive's drop. A snap names the first note to move, and the later
// ones are snapped after it. A new note has no pitch until the player changes it.
pub type Wish =
  | hold(Note)
  | move(Note, Int)
  | snap(Note, Int)
  | retune(Note, Pitch)
  | erase(Note)
  | write(branch: Size, tick: LoopTick, pitch: Pitch?)
  | transpose(branch: Size, steps: Int)

fn Wish.note(self) -> Note? {
  match self {
    :hold(note) | :move(note, _) | :snap(note, _) | :retune(note, _) | :erase(note) => note
    :write(_, _, _) | :transpose(_, _) => none
  }
}

pub fn Wish.branch(self) -> Size {
  match self {
    :hold(note) | :move(note, _) | :snap(note, _) | :retune(note, _) | :erase(note) => note.branch
    :write(branch, _, _) | :transpose(branch, _) => branch
  }
}

// The pairs of buttons whose presses add up: Higher and Lower, and Transpose up and down.
pub type Stepper = note | lane

data Request { wish: Wish, revision: Int, stepper: Stepper? }

data Drag { pointer: Int, from_x: F64, from_age: Int, has_moved: Bool = false }

// A score that merely fits may have changed the later notes.
pub type Outcome = keeps_tune(Score) | fits(Score) | refused(Refusal) | blocked(Obstacle)

pub var keeps_later_notes = true

var latest: Request? = none
var drag: Drag? = none

// A change of tempo leaves a proposal standing, and doesn't even run its search again.
live untimed = editor.grove.untimed()
live current = Score(@untimed)

// Any other edit withdraws the request, since its note may no longer be there.
live is_standing =
  @latest?.revision == editor.untimed_revision and @untimed == editor.saved.untimed()

pub live wish = if @is_standing { @latest?.wish } else { none }
pub live stepper = if @is_standing { @latest?.stepper } else { none }
pub live held = @wish?.note()
pub live is_dragging = @drag is not none and @held is not none
pub live is_snap = @wish is some(:snap(_, _))
pub live openings = @held.map(note => open_ticks(@current, note.branch, note.bounce)) else []
pub live outcome = outcome_of(@wish) catch obstacle { some(Outcome.blocked(obstacle)) }

pub live proposed: Score? = if @outcome is some(:keeps_tune(score) | :fits(score)) {
  score
} else {
  none
}

pub live new_net: Net? = @proposed?.grove.nets.get(@current.grove.nets.size)

// The player can listen to a proposal before deciding on it.
pub var is_auditioning = false
pub live sounding = if @is_auditioning and @proposed is some(score) { score } else { editor.score }

fn outcome_of(wish: Wish?) -> Outcome? fails Obstacle {
  match try wish {
    :hold(_) | :transpose(_, 0) => none
    :move(note, tick) => outcome_of_move(note, tick)
    :snap(note, _) => :fits(snapped(@current, note.branch))
    :retune(note, pitch) => :keeps_tune(retuned(@current, note.branch, note.bounce, pitch))
    :erase(note) => :keeps_tune(erased(@current, note.branch, note.bounce))
    :write(branch, tick, pitch) => :keeps_tune(written(@current, branch, tick, pitch))
    :transpose(branch, steps) => :keeps_tune(transposed(@current, branch, steps))
  }
}

fn outcome_of_move(note: Note, tick: Int) -> Outcome {
  if @keeps_later_notes and moved(@current, note.branch, note.bounce, tick) is some(kept) {
    return :keeps_tune(kept)
  }

  score = fit(@current, note.branch, note.bounce, tick) catch refusal { return :refused(refusal) }
  :fits(score)
}

// The position that one of the grove's nets has in the proposal, unless it's taken down.
pub fn proposed_index(net: Size) -> Size? {
  some(:erase(note)) = @wish else return net
  if @proposed is none or net < note.net { return net }
  if net == note.net { none } else { net - 1 }
}

pub fn sounding_index(net: Size) -> Size? {
  if @is_auditioning { proposed_index(net) } else { net }
}

pub fn keep_later_notes(is_on: Bool) {
  @keeps_later_notes = is_on
  show_words()
}

// The note as the timeline shows it, which is as it's wished if it's the one being edited.
pub fn as_shown(note: Note) -> Note {
  if @wish is some(:transpose(branch, steps)) and branch == note.branch {
    return Note { ..note, pitch: note.pitch + steps }
  }

  if @held != note { return note }
  match @wish {
    some(:move(_, tick) | :snap(_, tick)) => Note { ..note, age: tick * steps_per_tick }
    some(:retune(_, pitch)) => Note { ..note, pitch }
    else => note
  }
}

pub fn would_replace(note: Note) -> Bool {
  edited = @held else return false
  if @proposed is none or note.branch != edited.branch { return false }
  note.bounce == edited.bounce or (note.bounce > edited.bounce and @outcome is some(:fits(_)))
}

// The proposal's notes in this lane that aren't in it yet, apart from the one that's held.
pub fn arrivals(branch: Size) -> List<Note> {
  score = @proposed else return []
  edited =
    @held else return score.notes_of(branch).filter(note => note.net == @current.grove.nets.size)
  if @wish is some(:erase(_)) { return [] }
  score.notes_of(branch).filter(
    note => would_replace(note) and (note.drop, note.bounce) != (edited.drop, edited.bounce)
  )
}

fn ask(wish: Wish, stepper: Stepper? = none) {
  @latest = Request { wish, revision: editor.untimed_revision, stepper }

  // A stepper has to stay under the finger, so the words come to it instead.
  if stepper is none { show_words() }
}

// In a small window, a proposal's words may be out of sight. The page holds still during a drag.
fn show_words() {
  if @drag is not none or @outcome is none { return }
  Window.scroll("message", 0, 0)
  Window.scroll_into_view("message")
}

fn ask_to_move(note: Note, tick: Int) {
  ask(if tick * steps_per_tick == note.age { :hold(note) } else { :move(note, tick) })
}

pub fn write(branch: Size, tick: LoopTick) {
  cancel()
  ask(:write(branch, tick, none))
}

// The pitch of the note that's being written, even if it's refused.
pub fn new_pitch() -> Pitch? {
  some(:write(branch, tick, chosen)) = @wish else return none
  @new_net?.pitch else chosen else starting_pitch(@current, branch, tick)
}

// Goes up or down the scale from the pitch that's shown.
pub fn retune(steps: Int, stepper: Stepper? = none) {
  if @wish is some(:write(branch, tick, _)) and new_pitch() is some(shown) {
    return ask(:write(branch, tick, Pitch.of(shown + steps) else return), stepper: stepper)
  }

  note = @held else return
  pitch = Pitch.of(as_shown(note).pitch + steps) else return
  @drag = none
  ask(if pitch == note.pitch { :hold(note) } else { :retune(note, pitch) }, stepper: stepper)
}

// Presses on one lane add up.
pub fn transpose(branch: Size, step: Int, stepper: Stepper? = none) {
  if @current.flights[branch].bounces.is_empty() { return }
  so_far: Int? = if @wish is some(:transpose(lane, steps)) and lane == branch {
    steps
  } else {
    none
  }

  total = (so_far else 0) + step
  if not stays_in_scale(@current, branch, total) {
    return notices.report_scale_end(branch, step > 0)
  }

  if so_far is none { cancel() }
  ask(:transpose(branch, total), stepper: stepper)
}

// A note that's only proposed is simply withdrawn.
pub fn erase() {
  @drag = none
  ask(:erase(@held else return cancel()))
}

pub fn nudge_later(note: Note) {
  nudge(note, as_shown(note).age.floor_div(steps_per_tick) + 1)
}

pub fn nudge_earlier(note: Note) { nudge(note, as_shown(note).age.ceil_div(steps_per_tick) - 1) }

fn nudge(note: Note, wanted: Int) {
  hold(note)
  ask_to_move(note, wanted)
}

pub fn propose_snap(branch: Size) {
  cancel()
  tidy = snapped(@current, branch).flights[branch].bounces
  for i, bounce in @current.flights[branch].bounces {
    if tidy[i] == bounce { continue }
    note = @current.note(branch, i, editor.grove.branches[branch].first_drop())
    ask(:snap(note, tidy[i].step / steps_per_tick))
    return
  }

  notices.report_strays(@current, branch)
}

// Taking hold of another note forgets all about the last one, even a drag that never ended.
pub fn hold(note: Note) {
  if @held == note { return }
  cancel()
  ask(:hold(note))
}

pub fn grab(note: Note, event: PointerEvent) {
  if event.button != 0 { return }
  hold(note)
  @drag = Drag { pointer: event.id, from_x: event.client_x, from_age: as_shown(note).age }
}

// The event is the lane's, so its width is that of the whole loop.
pub fn follow(event: PointerEvent) {
  note = @held else return
  grip = @drag else return
  distance = event.client_x - grip.from_x
  if event.id != grip.pointer or (distance.abs() < least_drag and not grip.has_moved) { return }
  @drag = Drag { ..grip, has_moved: true }

  exact = F64(grip.from_age) / F64(steps_per_tick) + distance / event.width * F64(ticks_per_loop)
  wanted = exact.round().to_int_clamped(-1000, 1000)

  // An arc can run over the end of the loop, so an opening may be at the lane's other end.
  ask_to_move(
    note,
    @openings.first_where(open => (open - wanted) % ticks_per_loop == 0) else wanted,
  )
}

pub fn release(event: PointerEvent) {
  if @drag?.pointer != event.id { return }
  has_moved = @drag?.has_moved == true
  @drag = none

  // A tap's click is still to come, and would land on whatever had scrolled under the finger.
  if has_moved { show_words() }
}

pub fn interrupt(event: PointerEvent) {
  if @drag?.pointer == event.id { cancel() }
}

pub fn audition(is_on: Bool) { @is_auditioning = is_on }

pub fn accept() {
  score = @proposed else return
  if @is_snap and @held is some(note) { notices.report_strays(score, note.branch) }

  // Nets are known by their positions, which shift when one is taken down.
  if @wish is some(:erase(_)) { editor.select(none) }
  editor.commit(Grove { ..score.grove, tempo: editor.grove.tempo })
  cancel()
}

pub fn cancel() {
  @latest = none
  @drag = none
  @is_auditioning = false
}
