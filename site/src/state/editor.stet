// The grove that's being worked on, which is saved at each edit, and its history.
import storage
import widgets/toasts
import ../rules/grove { Grove, Net, read_grove }
import ../rules/history { History }
import ../rules/score { Score }
import ../rules/tunes { presets }

live slot =
  storage.slot("grove", presets[0].1, from_text: read_grove, on.outside_change: give_way())

var history = History()

// An edit that's under way, such as a drag. It's seen and heard, but isn't saved yet.
var draft: Grove? = none

// Counts the changes to the saved grove. A gesture that began at another revision is void, since
// what it was holding may have moved or gone.
pub var revision = 0

// The same, without the changes of tempo, which move nothing.
pub var untimed_revision = 0

pub live saved = @slot.value
pub live is_first_visit = @slot.found is none
pub live grove = @draft else @saved
pub live score = Score(@grove)
pub live saved_score = Score(@saved)
pub live can_undo = @history.can_undo()
pub live can_redo = @history.can_redo()

pub type Piece = net(index: Size) | branch(index: Size)

var chosen: Piece? = none

// A net can be chosen while it's only in the draft, and then go with it.
pub live selected = if @chosen is some(:net(index)) and index >= @grove.nets.size {
  none
} else {
  @chosen
}

pub live selected_net: Net? = if @selected is some(:net(index)) { @grove.nets[index] } else { none }

pub fn select(piece: Piece?) { @chosen = piece }

pub fn preview(edited: Grove) { @draft = edited }
pub fn keep_draft() { commit(@grove) }
pub fn discard_draft() { @draft = none }

pub fn commit(edited: Grove, promises_undo: Bool = false) {
  @draft = none

  // A promise needs an entry of its own, even if the same grove is opened again.
  if (edited == @saved and not promises_undo) or has_missed_an_edit() { return }
  @history.record(@saved, promises_undo)
  save(edited)
}

// `promises_undo` is true if the page has said that Undo will bring back the grove that's replaced.
pub fn open(other: Grove, promises_undo: Bool) {
  @chosen = none
  commit(other, promises_undo: promises_undo)
}

pub fn undo() {
  if not @can_undo or has_missed_an_edit() { return }
  entry = @history.undo(@saved) else return
  if entry.crosses_other_tab {
    toasts.show("Undo set aside another tab's work. Redo returns to it.")
  }

  restore(entry.grove)
}

pub fn redo() {
  if not @can_redo or has_missed_an_edit() { return }
  restore(@history.redo(@saved) else return)
}

// Pieces are known by their positions, which may mean other pieces in another version.
fn restore(version: Grove) {
  @chosen = none
  save(version)
}

fn save(edited: Grove) {
  is_tempo_only = edited.untimed() == @saved.untimed()
  @slot.set(edited)
  start_revision(is_tempo_only: is_tempo_only)
}

// A tab that was frozen has missed what the others saved meanwhile. If so, it gives way here. This
// comes before any change to the history, so that a refused Undo doesn't use up its entry.
fn has_missed_an_edit() -> Bool {
  known = copy @saved
  @slot.read_again()
  if @saved == known { return false }
  toasts.show("Another tab had changed the grove, and this is its version. Try your edit again.")
  give_way()
  true
}

fn give_way() {
  @history.give_way()
  @chosen = none
  start_revision()
}

fn start_revision(is_tempo_only: Bool = false) {
  @draft = none
  @revision += 1
  if not is_tempo_only { @untimed_revision += 1 }
}
