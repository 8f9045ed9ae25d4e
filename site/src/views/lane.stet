// One branch's notes on the timeline.
import ../rules/meter { steps_per_loop, steps_per_tick }
import ../rules/score { Note, drops_of }
import ../rules/tuning { Pitch, highest_pitch }
import ../state/editor
import ./motion { ringing_progress }
import ./wording { when }

// Each tick is in the middle of its own column, so that a note on the first isn't cut off.
pub fn percent_along(step: F64) -> F64 {
  (step + F64(steps_per_tick / 2)).floor_mod(F64(steps_per_loop)) * 100.0 / F64(steps_per_loop)
}

fn percent_down(pitch: Pitch) -> Int { 74 - 48 * pitch / highest_pitch }

pub view Lane(index: Size) {
  branch = editor.grove.branches.get(index) else return

  <div class="lane {branch.variety.name}" role="group" aria-label="{branch.variety.label}'s notes">
    <div class="name">{branch.variety.label} <small>{branch.variety.sound}</small></div>
    <div class="track">
      for drop in drops_of(branch) {
        <span
          class="drop"
          style.left="{percent_along(F64(drop))}%"
          data-tip="An olive drops"
        ></span>
      }
      for note in editor.score.notes_of(index) key (note.drop, note.bounce) {
        <NoteChip note={note}/>
      }
    </div>
  </div>
}

view NoteChip(note: Note) {
  live name = editor.grove.hour.note_name(note.pitch)
  live is_sounding = ringing_progress(note) < 0.4

  <button
    class="plain note"
    class.loose={not note.is_on_tick()}
    class.sounding={@is_sounding}
    style.left="{percent_along(F64(note.step()))}%"
    style.top="{percent_down(note.pitch)}%"
    aria-label="{@name} {when(note.step())}"
  >
    {@name}
  </button>
}
