// The bar above the timeline, which says what a move would do and asks whether to make it.
import icons { Icon }
import ../rules/changes { changes_between }
import ../rules/score { Note, Score }
import ../state/editor
import ../state/fitting
import ../state/player
import ./wording { beat_name, fate_words }

pub view ProposalBar() {
  <div class="proposal">
    <KeepSwitch/>
    <div class="message" role="status"><Message/></div>
    if fitting.proposed is not none {
      <button class="ghost" aria-pressed={fitting.is_auditioning} on.click={toggle_audition()}>
        <Icon name={icons.ear}/>"Hear it first"
      </button>
    }
    if fitting.outcome is not none {
      <button data-tip="Leave the net where it is" data-tip-keys="Esc" on.click={fitting.cancel()}>
        "Cancel"
      </button>
      <button
        id="accept"
        class="primary"
        disabled={fitting.proposed is none}
        on.click={fitting.accept()}
      >
        "Accept"
      </button>
    }
  </div>
}

// Space is a switch's own key, so here it doesn't play the loop.
view KeepSwitch() {
  <label class="keep">
    <input
      type="checkbox"
      role="switch"
      checked={fitting.keeps_later_notes}
      on.change={fitting.keep_later_notes(checked)}
      on.keydown.space={event.stop_propagation()}
      on.keydown.enter={fitting.keep_later_notes(not fitting.keeps_later_notes)}
    />
    "Keep later notes"
  </label>
}

fn toggle_audition() {
  fitting.audition(not fitting.is_auditioning)
  if fitting.is_auditioning and not player.is_playing { player.toggle() }
}

view Message() {
  if fitting.held is some(note) {
    name = editor.grove.hour.note_name(note.pitch)
    place = beat_name(fitting.as_shown(note).step())
    match fitting.outcome {
      some(:keeps_tune(_)) => {
        <strong>"Move {name} to {place}?"</strong>
        <p>"Every other note is kept."</p>
      }
      some(:fits(score)) => {
        <strong>"{if fitting.is_snap { "Snap" } else { "Move" }} {name} to {place}?"</strong>
        if fitting.keeps_later_notes and not fitting.is_snap {
          <strong class="refusal">"The page can't keep the later notes."</strong>
        }
        <LaterBounces note={note} fitted={score}/>
      }
      some(:refused(refusal)) => {
        <strong class="refusal">"{name} can't move to {place}."</strong>
        <p>{refusal.reason.words}</p>
      }
      none => <p>
        "Drag {name} along its lane, or use the arrow keys. Any tick that it can reach is shaded."
      </p>
    }
  } else if editor.score.notes().is_empty() {
    <p>"No olive hits a net yet. Drag across a flight path to stretch one under it."</p>
  } else {
    <p>
      <strong>"Drag a note"</strong>
      " to another tick, and its net slides along the arc to meet the olive there."
    </p>
  }
}

view LaterBounces(note: Note, fitted: Score) {
  before = editor.score.flights[note.branch].bounces[note.bounce + 1..]
  after = fitted.flights[note.branch].bounces[note.bounce + 1..]

  <p>
    if before.is_empty() and after.is_empty() {
      "There are no later bounces."
    } else {
      "Later bounces:"
    }
  </p>
  for i, change in changes_between(before, after) key i {
    <span
      class="badge"
      class.danger={change.fate is :lost}
      class.success={change.fate is :added}
      class.warning={change.fate is :shifted(_)}
    >
      "{fitted.grove.hour.note_name(fitted.grove.nets[change.net].pitch)}: {fate_words(change.fate)}"
    </span>
  }
}
