// All that the Delete key does.
import widgets/shortcuts { Command, Listener }
import ../rules/score { Note }
import ./editor
import ./note_edits
import ./piece_edits
import ./proposal

// Where the focus is. A dialog keeps its keys to itself, but an open menu is just `elsewhere`.
pub type Focus = note(Note) | rest_of_timeline | net | elsewhere

// The key that a Mac calls Delete sends Backspace.
const either_key: List<Command<Bool>> = [
  Command { id: true, label: "Delete", keys: "delete" },
  Command { id: true, label: "Delete", keys: "backspace" },
]

var listener = Listener()

// Each element that knows where the focus is passes on its keys. The first to hear Delete is the
// nearest to the focus, and no other hears it, so one press gets just one of the answers below.
pub fn press(event: KeyEvent, focus: Focus) {
  if event.key is not "Delete" | "Backspace" { return }
  event.stop_propagation()
  if focus is :note(_) | :rest_of_timeline { event.prevent_default() }

  // It's no shortcut in a select, or while a key such as Shift is held.
  is_shortcut = @listener.press(event, either_key) is not none

  match focus {
    // The timeline removes nothing at once. If no note is held, this only withdraws the proposal.
    :rest_of_timeline => note_edits.erase()
    :note(note) => {
      note_edits.hold(note)
      note_edits.erase()
    }

    // Here it's meant for the net itself, even if one of its notes is held.
    :net => {
      proposal.cancel()
      if is_shortcut { piece_edits.remove_selected() }
    }

    // A note selects its net too, but Delete is still meant for the note, or for its lane's
    // proposal.
    :elsewhere if not is_shortcut => {}
    :elsewhere if is_held_notes_net_selected() => note_edits.erase()
    :elsewhere if is_transposing() and editor.selected is some(:net(_)) => proposal.cancel()
    :elsewhere => piece_edits.remove_selected()
  }
}

fn is_held_notes_net_selected() -> Bool {
  proposal.held is some(note) and editor.selected == :net(note.net)
}

fn is_transposing() -> Bool { proposal.wish is some(:transpose(_, _)) }
