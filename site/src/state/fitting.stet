// Moving a note on the timeline. Nothing in the grove changes until the move is accepted.
import widgets/toasts
import ../rules/composing { moved }
import ../rules/edits { snapped, stray_count }
import ../rules/fit { Refusal, fit, open_ticks }
import ../rules/grove { Grove }
import ../rules/meter { steps_per_tick, ticks_per_loop }
import ../rules/score { Note, Score }
import ./editor

// A press that moves fewer pixels than this is a click.
const least_drag = 4.0

// `tick` counts from the olive's drop, and is none while the note is still in its own place. In a
// snap, this is the first note to move, and the later ones are snapped after it.
data Request { note: Note, tick: Int? = none, is_snap: Bool = false, revision: Int }

data Drag { pointer: Int, from_x: F64, from_age: Int, has_moved: Bool = false }

// A score that merely fits may have changed the later notes.
pub type Outcome = keeps_tune(Score) | fits(Score) | refused(Refusal)

pub var keeps_later_notes = true

var latest: Request? = none
var drag: Drag? = none

// A change of tempo leaves a proposal standing, and doesn't even run its search again.
live untimed = editor.grove.untimed()
live current = Score(@untimed)

// Any other edit withdraws the request, since its note may no longer be there.
live request = if @latest?.revision == editor.untimed_revision
    and @untimed == editor.saved.untimed() {
  @latest
} else {
  none
}

pub live held = @request?.note
pub live tick = @request?.tick
pub live is_snap = @request?.is_snap else false
pub live openings = @held.map(note => open_ticks(@current, note.branch, note.bounce)) else []
pub live outcome = try_fit()

pub live proposed: Score? = if @outcome is some(:keeps_tune(score) | :fits(score)) {
  score
} else {
  none
}

// The player can listen to a move before deciding on it.
pub var is_auditioning = false
pub live sounding = if @is_auditioning and @proposed is some(score) { score } else { @current }

fn try_fit() -> Outcome? {
  note = try @held
  if @is_snap { return :fits(snapped(@current, note.branch)) }
  wanted = try @tick
  if @keeps_later_notes and moved(@current, note.branch, note.bounce, wanted) is some(kept) {
    return :keeps_tune(kept)
  }

  score = fit(@current, note.branch, note.bounce, wanted) catch refusal { return :refused(refusal) }

  :fits(score)
}

pub fn keep_later_notes(is_on: Bool) { @keeps_later_notes = is_on }

// The note as the timeline shows it, which is at the requested tick if it's the one being moved.
pub fn as_shown(note: Note) -> Note {
  if @held == note and @tick is some(tick) {
    Note { ..note, age: tick * steps_per_tick }
  } else {
    note
  }
}

pub fn would_replace(note: Note) -> Bool {
  edited = @held else return false
  if @proposed is none or note.branch != edited.branch { return false }
  note.bounce == edited.bounce or (note.bounce > edited.bounce and @outcome is some(:fits(_)))
}

// The proposal's notes in this lane that aren't in it yet, apart from the one that's held.
pub fn arrivals(branch: Size) -> List<Note> {
  score = @proposed else return []
  edited = @held else return []
  score.notes_of(branch).filter(
    note => would_replace(note) and (note.drop, note.bounce) != (edited.drop, edited.bounce)
  )
}

fn ask(note: Note, wanted: Int) {
  @latest = Request {
    note,
    tick: if wanted * steps_per_tick == note.age { none } else { wanted },
    revision: editor.untimed_revision,
  }
}

pub fn nudge_later(note: Note) {
  nudge(note, as_shown(note).age.floor_div(steps_per_tick) + 1)
}

pub fn nudge_earlier(note: Note) { nudge(note, as_shown(note).age.ceil_div(steps_per_tick) - 1) }

fn nudge(note: Note, wanted: Int) {
  hold(note)
  ask(note, wanted)
}

pub fn propose_snap(branch: Size) {
  cancel()
  tidy = snapped(@current, branch).flights[branch].bounces
  for i, bounce in @current.flights[branch].bounces {
    if tidy[i] == bounce { continue }
    note = @current.note(branch, i, editor.grove.branches[branch].first_drop())
    @latest = Request {
      note,
      tick: tidy[i].step / steps_per_tick,
      is_snap: true,
      revision: editor.untimed_revision,
    }

    return
  }

  report_strays(@current, branch)
}

fn report_strays(score: Score, branch: Size) {
  strays = stray_count(score, branch)
  if strays > 0 {
    toasts.show(
      "{strays.with_noun("bounce", "bounces")} couldn't be snapped. Drag a hollow note to see why."
    )
  }
}

// Taking hold of another note forgets all about the last one, even a drag that never ended.
fn hold(note: Note) {
  if @held == note { return }
  cancel()
  @latest = Request { note, revision: editor.untimed_revision }
}

pub fn grab(note: Note, event: PointerEvent) {
  if event.button != 0 { return }
  hold(note)
  @drag = Drag { pointer: event.id, from_x: event.client_x, from_age: as_shown(note).age }
}

// The event is the lane's, so its width is that of the whole loop.
pub fn follow(event: PointerEvent) {
  note = @held else return
  grip = @drag else return
  distance = event.client_x - grip.from_x
  if event.id != grip.pointer or (distance.abs() < least_drag and not grip.has_moved) { return }
  @drag = Drag { ..grip, has_moved: true }

  exact = F64(grip.from_age) / F64(steps_per_tick) + distance / event.width * F64(ticks_per_loop)
  wanted = exact.round().to_int_clamped(-1000, 1000)

  // An arc can run over the end of the loop, so an opening may be at the lane's other end.
  ask(note, @openings.first_where(open => (open - wanted) % ticks_per_loop == 0) else wanted)
}

pub fn release(event: PointerEvent) {
  if @drag?.pointer == event.id { @drag = none }
}

pub fn interrupt(event: PointerEvent) {
  if @drag?.pointer == event.id { cancel() }
}

pub fn audition(is_on: Bool) { @is_auditioning = is_on }

pub fn accept() {
  score = @proposed else return
  if @is_snap and @held is some(note) { report_strays(score, note.branch) }
  editor.commit(Grove { ..score.grove, tempo: editor.grove.tempo })
  cancel()
}

pub fn cancel() {
  @latest = none
  @drag = none
  @is_auditioning = false
}
