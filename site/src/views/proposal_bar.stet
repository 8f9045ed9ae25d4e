// The bar above the timeline, which says what an edit would do and asks whether to make it.
import icons { Icon }
import ../rules/changes { changes_between }
import ../rules/meter { steps_per_tick }
import ../rules/score { Note, Score }
import ../rules/tuning { Pitch }
import ../state/editor
import ../state/legibility
import ../state/note_edits
import ../state/player
import ../state/proposal { Outcome, Wish }
import ./echo { Echo }
import ./wording { beat_name, fate_words, when }

pub view ProposalBar() {
  <div class="proposal">
    <KeepSwitch/>
    if proposal.wish is some(wish) and wish is not :move(_, _) | :snap(_, _) | :transpose(_, _) {
      <NoteTools/>
    }
    <div id="message" class="message" role="status"><Message/></div>
    if proposal.outcome is not none { <Answers/> }
  </div>
  if legibility.asker is some(stepper) and proposal.outcome is not none {
    <Echo stepper={stepper}><Message/></Echo>
  }
}

view Answers() {
  <div class="answers">
    if proposal.proposed is not none {
      <button class="ghost" aria-pressed={proposal.is_auditioning} on.click={toggle_audition()}>
        <Icon name={icons.ear}/>"Hear it first"
      </button>
    }
    <button
      data-tip="Leave the nets where they are"
      data-tip-keys="Esc"
      on.click={proposal.cancel()}
    >
      "Cancel"
    </button>
    <button
      id="accept"
      class="primary"
      disabled={proposal.proposed is none}
      on.click={proposal.accept()}
    >
      "Accept"
    </button>
  </div>
}

// Space is a switch's own key, so here it doesn't play the loop.
view KeepSwitch() {
  <label class="keep">
    <input
      type="checkbox"
      role="switch"
      checked={proposal.keeps_later_notes}
      on.change={note_edits.keep_later_notes(checked)}
      on.keydown.space={event.stop_propagation()}
      on.keydown.enter={note_edits.keep_later_notes(not proposal.keeps_later_notes)}
    />
    "Keep later notes"
  </label>
}

// These do for a mouse or a finger what Up, Down and Delete do.
view NoteTools() {
  <div class="note-tools" role="group" aria-label="Note">
    <button
      class="icon"
      aria-label="Higher"
      data-tip="A step higher"
      data-tip-keys="Up"
      on.click={legibility.press(:note, () => note_edits.retune(1))}
    >
      <Icon name={icons.arrow_up}/>
    </button>
    <button
      class="icon"
      aria-label="Lower"
      data-tip="A step lower"
      data-tip-keys="Down"
      on.click={legibility.press(:note, () => note_edits.retune(-1))}
    >
      <Icon name={icons.arrow_down}/>
    </button>
    <button
      class="icon"
      aria-label="Erase"
      data-tip="Erase this note"
      data-tip-keys="Delete"
      on.click={note_edits.erase()}
    >
      <Icon name={icons.eraser}/>
    </button>
  </div>
}

fn toggle_audition() {
  proposal.audition(not proposal.is_auditioning)
  if proposal.is_auditioning and not player.is_playing { player.toggle() }
}

// How a wish is put as a question, and how it's turned down.
fn headlines(wish: Wish) -> (Text, Text) {
  match wish {
    :hold(note) | :move(note, _) | :snap(note, _) => {
      (name, place) = (name_of(note.pitch), beat_name(proposal.as_shown(note).step()))
      verb = if proposal.is_snap { "Snap" } else { "Move" }
      ("{verb} {name} to {place}?", "{name} can't move to {place}.")
    }
    :retune(note, pitch) => {
      (from, to) = (name_of(note.pitch), name_of(pitch))
      ("Retune {from} to {to}?", "{from} can't be retuned to {to}.")
    }
    :erase(note) => {
      name = name_of(note.pitch)
      ("Erase {name} {when(note.step())}?", "{name} can't be erased.")
    }
    :write(_, tick, _) => {
      name = name_of(proposal.new_pitch() else panic("a note is being written"))
      place = when(tick * steps_per_tick)
      ("Write {name} {place}?", "{name} can't be written {place}.")
    }
    :transpose(branch, steps) => {
      lane = editor.grove.branches[branch].variety.label
      way = "{if steps > 0 { "up" } else { "down" }} {steps.abs().with_noun("step", "steps")}"
      ("Transpose {lane} {way}?", "{lane} can't be transposed {way}.")
    }
  }
}

fn name_of(pitch: Pitch) -> Text { editor.grove.hour.note_name(pitch) }

view Verdict(wish: Wish, outcome: Outcome) {
  (question, denial) = headlines(wish)

  match outcome {
    :keeps_tune(_) => {
      <strong>{question}</strong>
      <p>
        if wish is :transpose(_, _) {
          "Every note keeps its time."
        } else {
          "Every other note is kept."
        }
      </p>
    }
    :fits(score) => {
      <strong>{question}</strong>
      if proposal.keeps_later_notes and not proposal.is_snap {
        <strong class="refusal">"The page can't keep the later notes."</strong>
      }
      if proposal.held is some(note) { <LaterBounces note={note} fitted={score}/> }
    }
    :move_refused(refusal) => {
      <strong class="refusal">{denial}</strong>
      <p>{refusal.reason.words}</p>
    }
    :rewrite_refused(refusal) => {
      <strong class="refusal">{denial}</strong>
      <p>{refusal.words}</p>
    }
  }
}

view Message() {
  if proposal.wish is some(wish) and proposal.outcome is some(outcome) {
    <Verdict wish={wish} outcome={outcome}/>
  } else if proposal.held is some(note) {
    <p>
      "Drag {name_of(note.pitch)} to any shaded tick, or use the arrow keys. "
      "You can also retune or erase it."
    </p>
  } else if editor.score.notes().is_empty() {
    <p>"No olive hits a net yet. Click a tick to write a note, or drag across a flight path."</p>
  } else {
    <p>
      <strong>"Drag a note"</strong>
      " to move it, or click an empty tick to write one. The page rehangs the nets."
    </p>
  }
}

view LaterBounces(note: Note, fitted: Score) {
  before = editor.score.flights[note.branch].bounces[note.bounce + 1..]
  after = fitted.flights[note.branch].bounces[note.bounce + 1..]
  changes = changes_between(before, after)

  // The list may have to be scrolled, so the worst of it comes first.
  if changes.any(change => change.fate is :lost) {
    <strong class="refusal">"Notes would be lost."</strong>
  }
  <p>
    if before.is_empty() and after.is_empty() {
      "There are no later bounces."
    } else {
      "Later bounces:"
    }
  </p>
  for i, change in changes key i {
    <span
      class="badge"
      class.danger={change.fate is :lost}
      class.success={change.fate is :added}
      class.warning={change.fate is :shifted(_)}
    >
      "{fitted.grove.hour.note_name(fitted.grove.nets[change.net].pitch)}: {fate_words(change.fate)}"
    </span>
  }
}
