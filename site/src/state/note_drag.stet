// Dragging a note along the timeline.
import ../rules/meter { steps_per_tick, ticks_per_loop }
import ../rules/score { Note }
import ./legibility
import ./note_edits
import ./proposal
import ./tolerances { least_drag }

data Drag { pointer: Int, from_x: F64, from_age: Int, has_moved: Bool = false }

var latest: Drag? = none

// A key can end a drag while the pointer is still down, as Escape and Delete do.
live drag = if proposal.is_gripped { @latest } else { none }

pub live is_under_way = proposal.is_gripped and proposal.held is not none

pub fn grab(note: Note, event: PointerEvent) {
  if event.button != 0 { return }
  note_edits.hold(note)
  proposal.grip(true)
  @latest = Drag {
    pointer: event.id,
    from_x: event.client_x,
    from_age: proposal.as_shown(note).age,
  }
}

// The event is the lane's, so its width is that of the whole loop.
pub fn follow(event: PointerEvent) {
  note = proposal.held else return
  grip = @drag else return
  distance = event.client_x - grip.from_x
  if event.id != grip.pointer or (distance.abs() < least_drag and not grip.has_moved) { return }
  @latest = Drag { ..grip, has_moved: true }

  exact = F64(grip.from_age) / F64(steps_per_tick) + distance / event.width * F64(ticks_per_loop)
  wanted = exact.round().to_int_clamped(-1000, 1000)

  // An arc can run over the end of the loop, so an opening may be at the lane's other end.
  note_edits.move(
    note,
    proposal.openings.first_where(open => (open - wanted) % ticks_per_loop == 0) else wanted,
  )
}

pub fn release(event: PointerEvent) {
  if @drag?.pointer != event.id { return }
  has_moved = @drag?.has_moved == true
  proposal.grip(false)

  // A tap's click is still to come, and would land on whatever had scrolled under the finger.
  if has_moved { legibility.scroll_to_words() }
}

pub fn interrupt(event: PointerEvent) {
  if @drag?.pointer == event.id { proposal.cancel() }
}
