// The page's keyboard shortcuts.
import widgets/shortcuts { Command, Listener }
import ../rules/score { Note }
import ./editor
import ./hand
import ./note_edits
import ./pieces
import ./player
import ./proposal

pub type Shortcut = play | accept | cancel | remove | undo | redo

pub const commands: List<Command<Shortcut>> = [
  Command { id: :play, label: "Play or pause", keys: "space" },
  Command { id: :accept, label: "Accept a proposal", keys: "enter" },
  Command { id: :cancel, label: "Cancel a proposal or a drag", keys: "escape" },
  Command { id: :remove, label: "Erase a note, or remove a net or branch", keys: "delete" },
  Command { id: :undo, label: "Undo", keys: "mod+z" },
  Command { id: :redo, label: "Redo", keys: "mod+shift+z" },
]

// The key that a Mac calls Delete sends Backspace.
const mac_delete: Command<Shortcut> = Command { id: :remove, label: "Remove", keys: "backspace" }

var listener = Listener()

pub fn press(event: KeyEvent) {
  // Enter belongs to whichever control has the focus.
  available = commands.filter(command => command.id != :accept or event.target_is_self)
  match @listener.press(event, available + [mac_delete]) else return {
    :play => if not event.repeat { player.toggle() }
    :accept => proposal.accept()
    :cancel => cancel()
    :remove => remove()
    :undo => editor.undo()
    :redo => editor.redo()
  }
}

// On the timeline, these keys edit the note that has the focus, or else the one in the proposal.
// With Shift, Up and Down edit its whole lane. There Delete never takes down a net at once.
pub fn edit_note(event: KeyEvent, focused: Note?) {
  if event.key is not "ArrowUp" | "ArrowDown" | "Delete" | "Backspace" { return }
  event.prevent_default()
  event.stop_propagation()
  if event.shift and event.key is "ArrowUp" | "ArrowDown" {
    lane = focused?.branch else proposal.wish?.branch() else return
    return note_edits.transpose(lane, if event.key == "ArrowUp" { 1 } else { -1 })
  }

  if focused is some(note) { note_edits.hold(note) }
  match event.key {
    "ArrowUp" => note_edits.retune(1)
    "ArrowDown" => note_edits.retune(-1)
    else => note_edits.erase()
  }
}

// A note selects its net too, but Delete is still meant for the note, or for its lane's proposal.
fn remove() {
  if proposal.held is some(note) and editor.selected == :net(note.net) {
    note_edits.erase()
  } else if proposal.wish is some(:transpose(_, _)) and editor.selected is some(:net(_)) {
    proposal.cancel()
  } else {
    pieces.remove_selected()
  }
}

fn cancel() {
  proposal.cancel()
  hand.cancel()
}
