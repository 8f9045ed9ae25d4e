// One branch's notes on the timeline.
import ../rules/meter { steps_per_loop, steps_per_tick }
import ../rules/score { Note, drops_of }
import ../rules/tuning { Pitch, highest_pitch }
import ../state/editor
import ../state/fitting
import ../state/player
import ./inspector { inspect }
import ./motion { ringing_progress }
import ./wording { when }

// Each tick is in the middle of its own column, so that a note on the first isn't cut off.
pub fn percent_along(step: F64) -> F64 {
  (step + F64(steps_per_tick / 2)).floor_mod(F64(steps_per_loop)) * 100.0 / F64(steps_per_loop)
}

fn percent_down(pitch: Pitch) -> Int { 74 - 48 * pitch / highest_pitch }

pub view Lane(index: Size) {
  branch = editor.grove.branches.get(index) else return

  <div class="lane {branch.variety.name}" role="group" aria-label="{branch.variety.label}'s notes">
    <button class="plain name" on.click={inspect(:branch(index))}>
      {branch.variety.label}
      <small>{branch.variety.sound}</small>
    </button>
    <div
      class="track"
      on.pointermove={fitting.follow(event)}
      on.pointerup={fitting.release(event)}
      on.pointercancel={fitting.interrupt(event)}
    >
      for drop in drops_of(branch) {
        <span
          class="drop"
          style.left="{percent_along(F64(drop))}%"
          data-tip="An olive drops"
        ></span>
      }
      for note in editor.score.notes_of(index) key (note.drop, note.bounce) {
        <NoteChip note={note}/>
      }
      if fitting.held is some(held) and held.branch == index { <Prospects held={held}/> }
    </div>
  </div>
}

view NoteChip(note: Note) {
  live name = editor.grove.hour.note_name(note.pitch)
  live shown = fitting.as_shown(note)
  live is_moving = @shown != note
  live is_sounding = player.is_playing and ringing_progress(note) < 0.4

  // With the empty handler, the note keeps hold of the pointer, whose moves bubble to the track.
  <button
    class="plain note"
    class.loose={not @shown.is_on_tick()}
    class.sounding={@is_sounding and not fitting.would_replace(note)}
    class.moving={@is_moving}
    class.refused={@is_moving and fitting.proposed is none}
    class.leaving={not @is_moving and fitting.would_replace(note)}
    style.left="{percent_along(F64(@shown.step()))}%"
    style.top="{percent_down(note.pitch)}%"
    aria-label="{@name} {when(@shown.step())}"
    on.pointerdown={
      fitting.grab(note, event)
      editor.select(:net(note.net))
      player.pluck_selected()
    }
    on.pointermove={}
    on.focus={editor.select(:net(note.net))}
    on.keydown.left.prevent={fitting.nudge_earlier(note)}
    on.keydown.right.prevent={fitting.nudge_later(note)}
    on.keydown.enter={fitting.accept()}
  >
    {@name}
  </button>
}

// Where the held note could go, and the notes that the proposed move would play.
view Prospects(held: Note) {
  for tick in fitting.openings {
    <span
      class="opening"
      style.left="{percent_along(F64(held.drop + tick * steps_per_tick))}%"
    ></span>
  }
  if fitting.tick is not none { <Shadow note={held} class="leaving"/> }

  fitted = fitting.proposed else return

  for note in fitted.notes_of(held.branch) key (note.drop, note.bounce) {
    if not fitting.would_replace(note) or (note.drop, note.bounce) == (held.drop, held.bounce) {
      continue
    }
    <Shadow note={note} class="coming"/>
  }
}

view Shadow(note: Note, ...span) {
  <span
    class="note"
    style.left="{percent_along(F64(note.step()))}%"
    style.top="{percent_down(note.pitch)}%"
    ...
  >
    {editor.grove.hour.note_name(note.pitch)}
  </span>
}
