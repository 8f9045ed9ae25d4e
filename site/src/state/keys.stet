// The page's keyboard shortcuts, apart from what Delete does, which is in deleting.stet.
import widgets/shortcuts { Command, Listener }
import ../rules/score { Note }
import ./editor
import ./hand
import ./note_edits
import ./player
import ./proposal

pub type Shortcut = play | accept | cancel | delete | undo | redo

pub const commands: List<Command<Shortcut>> = [
  Command { id: :play, label: "Play or pause", keys: "space" },
  Command { id: :accept, label: "Accept a proposal", keys: "enter" },
  Command { id: :cancel, label: "Cancel a proposal or a drag", keys: "escape" },
  Command { id: :delete, label: "Erase a note, or remove a net or branch", keys: "delete" },
  Command { id: :undo, label: "Undo", keys: "mod+z" },
  Command { id: :redo, label: "Redo", keys: "mod+shift+z" },
]

var listener = Listener()

pub fn press(event: KeyEvent) {
  // Enter belongs to whichever control has the focus.
  available = commands.filter(command => command.id != :accept or event.target_is_self)
  match @listener.press(event, available) else return {
    :play => if not event.repeat { player.toggle() }
    :accept => proposal.accept()
    :cancel => cancel()
    :undo => editor.undo()
    :redo => editor.redo()

    // This one is listed only for Help.
    :delete => {}
  }
}

// On the timeline, Up and Down retune the note that has the focus, or else the one in the proposal.
// With Shift, they transpose its whole lane.
pub fn change_pitch(event: KeyEvent, focused: Note?) {
  if event.key is not "ArrowUp" | "ArrowDown" { return }
  event.prevent_default()
  event.stop_propagation()
  step = if event.key == "ArrowUp" { 1 } else { -1 }
  if event.shift {
    return note_edits.transpose(focused?.branch else proposal.wish?.branch() else return, step)
  }

  if focused is some(note) { note_edits.hold(note) }
  note_edits.retune(step)
}

fn cancel() {
  proposal.cancel()
  hand.cancel()
}
