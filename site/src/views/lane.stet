// One branch's notes on the timeline.
import ../rules/meter { steps_per_loop, steps_per_tick }
import ../rules/score { Note, drops_of }
import ../rules/staff { Spot, height_for, tops_within }
import ../state/editor
import ../state/fitting
import ../state/keys
import ../state/player
import ./inspector { inspect }
import ./motion { ringing_progress }
import ./pen { Pen }
import ./wording { when }

// Each tick is in the middle of its own column, so that a note on the first isn't cut off.
pub fn percent_along(step: F64) -> F64 {
  (step + F64(steps_per_tick / 2)).floor_mod(F64(steps_per_loop)) * 100.0 / F64(steps_per_loop)
}

// The room above and below a lane's notes, in the units of staff.stet.
const margin = 3

fn rems(sixteenths: Int) -> F64 { F64(sixteenths) / 16.0 }

fn spot_of(note: Note, is_fading: Bool = false) -> Spot {
  Spot { step: note.step(), pitch: note.pitch, is_fading }
}

fn is_leaving(note: Note) -> Bool {
  fitting.as_shown(note) == note and fitting.would_replace(note)
}

// The notes that the proposal would bring, where a moved note came from, and a new one that's
// refused.
fn shadows_in(branch: Size) -> List<Spot> {
  var shadows = fitting.arrivals(branch).map(note => spot_of(note))
  if fitting.held is some(held) and held.branch == branch and fitting.as_shown(held) != held {
    shadows.push(spot_of(held, is_fading: true))
  }

  if fitting.wish is some(:write(lane, tick, _)) and lane == branch and fitting.proposed is none {
    shadows.push(Spot {
      step: tick * steps_per_tick,
      pitch: fitting.new_pitch() else return shadows,
    })
  }

  shadows
}

pub fn note_id(note: Note) -> HtmlName { "note-{note.branch}-{note.drop}-{note.bounce}" }

pub view Lane(index: Size) {
  // This goes by the saved notes, so that neither the lanes nor the grove shift under a drag.
  live height = height_for(editor.saved_score.notes_of(index).map(note => spot_of(note)))

  branch = editor.grove.branches.get(index) else return
  notes = editor.score.notes_of(index)
  shadows = shadows_in(index)
  spots = notes.map(note => spot_of(fitting.as_shown(note), is_fading: is_leaving(note)))
  tops = tops_within(spots + shadows, @height).map(top => rems(top + margin))

  <div class="lane {branch.variety.name}" role="group" aria-label="{branch.variety.label}'s notes">
    <button class="plain name" on.click={inspect(:branch(index))}>
      {branch.variety.label}
      <small>{branch.variety.sound}</small>
    </button>
    <div
      class="track"
      style.height="{rems(@height + 2 * margin)}rem"
      on.pointermove={fitting.follow(event)}
      on.pointerup={fitting.release(event)}
      on.pointercancel={fitting.interrupt(event)}
    >
      <Pen branch={index} label="Write a note for {branch.variety.label}">
        for drop in drops_of(branch) {
          <span
            class="drop"
            style.left="{percent_along(F64(drop))}%"
            data-tip="An olive drops"
          ></span>
        }
      </Pen>
      for i, note in notes key (note.drop, note.bounce) {
        <NoteChip note={note} top={tops[i]}/>
      }
      if fitting.held is some(held) and held.branch == index { <Openings held={held}/> }
      for i, spot in shadows key i { <Shadow spot={spot} top={tops[notes.size + i]}/> }
    </div>
  </div>
}

view NoteChip(note: Note, top: F64) {
  live shown = fitting.as_shown(note)
  live name = editor.grove.hour.note_name(@shown.pitch)
  live is_moving = @shown != note
  live is_sounding = player.is_playing and ringing_progress(note) < 0.4

  // With the empty handler, the note keeps hold of the pointer, whose moves bubble to the track.
  <button
    id={note_id(note)}
    class="plain note"
    class.loose={not @shown.is_on_tick()}
    class.sounding={@is_sounding and not fitting.would_replace(note)}
    class.moving={@is_moving}
    class.refused={@is_moving and fitting.proposed is none}
    class.leaving={is_leaving(note)}
    style.left="{percent_along(F64(@shown.step()))}%"
    style.top="{top}rem"
    aria-label="{@name} {when(@shown.step())}"
    on.pointerdown={
      fitting.grab(note, event)
      editor.select(:net(note.net))
      player.pluck_selected()
    }
    on.pointermove={}
    on.focus={editor.select(:net(note.net))}
    on.keydown={keys.edit_note(event, note)}
    on.keydown.left.prevent={fitting.nudge_earlier(note)}
    on.keydown.right.prevent={fitting.nudge_later(note)}
    on.keydown.enter={fitting.accept()}
  >
    {@name}
  </button>
}

// Where the held note could go.
view Openings(held: Note) {
  for tick in fitting.openings {
    <span
      class="opening"
      style.left="{percent_along(F64(held.drop + tick * steps_per_tick))}%"
    ></span>
  }
}

view Shadow(spot: Spot, top: F64) {
  <span
    class="note"
    class.leaving={spot.is_fading}
    class.coming={not spot.is_fading}
    class.refused={fitting.proposed is none}
    style.left="{percent_along(F64(spot.step))}%"
    style.top="{top}rem"
  >
    {editor.grove.hour.note_name(spot.pitch)}
  </span>
}
