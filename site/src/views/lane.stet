// One branch's notes on the timeline.
import ../rules/meter { steps_per_loop, steps_per_tick }
import ../rules/score { Note, drops_of }
import ../rules/staff { Spot, height_for, tops_within }
import ../state/deleting
import ../state/editor
import ../state/keys
import ../state/note_drag
import ../state/note_edits
import ../state/player
import ../state/proposal
import ./inspector { inspect }
import ./motion { ringing_progress }
import ./pen { Pen }
import ./wording { when }

// Each tick is in the middle of its own column, so that a note on the first isn't cut off.
pub fn percent_along(step: F64) -> F64 {
  (step + F64(steps_per_tick / 2)).floor_mod(F64(steps_per_loop)) * 100.0 / F64(steps_per_loop)
}

// The room above and below a lane's notes, in the units of staff.stet.
const margin = 3

fn rems(sixteenths: Int) -> F64 { F64(sixteenths) / 16.0 }

fn spot_of(note: Note, is_fading: Bool = false) -> Spot {
  Spot { step: note.step(), pitch: note.pitch, is_fading }
}

fn would_replace(note: Note) -> Bool {
  edited = proposal.held else return false
  if proposal.proposed is none or note.branch != edited.branch { return false }
  note.bounce == edited.bounce
    or (note.bounce > edited.bounce and proposal.outcome is some(:fits(_)))
}

// The proposal's notes in this lane that aren't in it yet, apart from the one that's held.
fn arrivals(branch: Size) -> List<Note> {
  score = proposal.proposed else return []
  edited = proposal.held
    else return score.notes_of(branch).filter(note => note.net == editor.grove.nets.size)
  if proposal.wish is some(:erase(_)) { return [] }
  score.notes_of(branch).filter(
    note => would_replace(note) and (note.drop, note.bounce) != (edited.drop, edited.bounce)
  )
}

fn is_leaving(note: Note) -> Bool { proposal.as_shown(note) == note and would_replace(note) }

// The notes that the proposal would bring, where a moved note came from, and a new one that's
// refused.
fn shadows_in(branch: Size) -> List<Spot> {
  var shadows = arrivals(branch).map(note => spot_of(note))
  if proposal.held is some(held) and held.branch == branch and proposal.as_shown(held) != held {
    shadows.push(spot_of(held, is_fading: true))
  }

  if proposal.wish is some(:write(lane, tick, _)) and lane == branch and proposal.proposed is none {
    shadows.push(Spot {
      step: tick * steps_per_tick,
      pitch: proposal.new_pitch() else return shadows,
    })
  }

  shadows
}

pub fn note_id(note: Note) -> HtmlName { "note-{note.branch}-{note.drop}-{note.bounce}" }

pub view Lane(index: Size) {
  // This goes by the saved notes, so that neither the lanes nor the grove shift under a drag.
  live height = height_for(editor.saved_score.notes_of(index).map(note => spot_of(note)))

  branch = editor.grove.branches.get(index) else return
  notes = editor.score.notes_of(index)
  shadows = shadows_in(index)
  spots = notes.map(note => spot_of(proposal.as_shown(note), is_fading: is_leaving(note)))
  tops = tops_within(spots + shadows, @height).map(top => rems(top + margin))

  <div class="lane {branch.variety.name}" role="group" aria-label="{branch.variety.label}'s notes">
    <button class="plain name" on.click={inspect(:branch(index))}>
      {branch.variety.label}
      <small>{branch.variety.sound}</small>
    </button>
    <div
      class="track"
      style.height="{rems(@height + 2 * margin)}rem"
      on.pointermove={note_drag.follow(event)}
      on.pointerup={note_drag.release(event)}
      on.pointercancel={note_drag.interrupt(event)}
    >
      <Pen branch={index} label="Write a note for {branch.variety.label}">
        for drop in drops_of(branch) {
          <span
            class="drop"
            style.left="{percent_along(F64(drop))}%"
            data-tip="An olive drops"
          ></span>
        }
      </Pen>
      for i, note in notes key (note.drop, note.bounce) {
        <NoteChip note={note} top={tops[i]}/>
      }
      if proposal.held is some(held) and held.branch == index { <Openings held={held}/> }
      for i, spot in shadows key i { <Shadow spot={spot} top={tops[notes.size + i]}/> }
    </div>
  </div>
}

view NoteChip(note: Note, top: F64) {
  live shown = proposal.as_shown(note)
  live name = editor.grove.hour.note_name(@shown.pitch)
  live is_moving = @shown != note
  live is_sounding = player.is_playing and ringing_progress(note) < 0.4

  // With the empty handler, the note keeps hold of the pointer, whose moves bubble to the track.
  <button
    id={note_id(note)}
    class="plain note"
    class.hollow={not @shown.is_on_tick()}
    class.sounding={@is_sounding and not would_replace(note)}
    class.moving={@is_moving}
    class.refused={@is_moving and proposal.proposed is none}
    class.leaving={is_leaving(note)}
    style.left="{percent_along(F64(@shown.step()))}%"
    style.top="{top}rem"
    aria-label="{@name} {when(@shown.step())}"
    on.pointerdown={
      note_drag.grab(note, event)
      editor.select(:net(note.net))
      player.pluck_selected()
    }
    on.pointermove={}
    on.focus={editor.select(:net(note.net))}
    on.keydown={
      deleting.press(event, :note(note))
      keys.change_pitch(event, note)
    }
    on.keydown.left.prevent={note_edits.nudge_earlier(note)}
    on.keydown.right.prevent={note_edits.nudge_later(note)}
    on.keydown.enter={proposal.accept()}
  >
    {@name}
  </button>
}

// Where the held note could go.
view Openings(held: Note) {
  for tick in proposal.openings {
    <span
      class="opening"
      style.left="{percent_along(F64(held.drop + tick * steps_per_tick))}%"
    ></span>
  }
}

view Shadow(spot: Spot, top: F64) {
  <span
    class="note"
    class.leaving={spot.is_fading}
    class.coming={not spot.is_fading}
    class.refused={proposal.proposed is none}
    style.left="{percent_along(F64(spot.step))}%"
    style.top="{top}rem"
  >
    {editor.grove.hour.note_name(spot.pitch)}
  </span>
}
