// The one edit that's proposed on the timeline, and what it would come to. Nothing in the grove
// changes until it's accepted.
import ../rules/composing { erased, moved, retuned, starting_pitch, written }
import ../rules/fit { fit, open_ticks }
import ../rules/grove { Grove, Net }
import ../rules/meter { LoopTick, steps_per_tick }
import ../rules/move_refusal { MoveRefusal }
import ../rules/rewrite_refusal { RewriteRefusal }
import ../rules/score { Note, Score }
import ../rules/snapping { snapped }
import ../rules/transposing { transposed }
import ../rules/tuning { Pitch }
import ./editor
import ./notices

// A move's tick counts from the olive's drop. A snap names the first note to move, and the later
// ones are snapped after it. A new note has no pitch until the player changes it.
pub type Wish =
  | hold(Note)
  | move(Note, Int)
  | snap(Note, Int)
  | retune(Note, Pitch)
  | erase(Note)
  | write(branch: Size, tick: LoopTick, pitch: Pitch?)
  | transpose(branch: Size, steps: Int)

fn Wish.note(self) -> Note? {
  match self {
    :hold(note) | :move(note, _) | :snap(note, _) | :retune(note, _) | :erase(note) => note
    :write(_, _, _) | :transpose(_, _) => none
  }
}

pub fn Wish.branch(self) -> Size {
  match self {
    :hold(note) | :move(note, _) | :snap(note, _) | :retune(note, _) | :erase(note) => note.branch
    :write(branch, _, _) | :transpose(branch, _) => branch
  }
}

data Request { wish: Wish, revision: Int }

// A score that merely fits may have changed the later notes.
pub type Outcome =
  | keeps_tune(Score)
  | fits(Score)
  | move_refused(MoveRefusal)
  | rewrite_refused(RewriteRefusal)

pub var keeps_later_notes = true

var latest: Request? = none

// A pointer is down on the held note, and may go on changing the wish.
pub var is_gripped = false

// A change of tempo leaves a proposal standing, and doesn't even run its search again.
live untimed = editor.grove.untimed()
pub live current = Score(@untimed)

// Any other edit withdraws the request, since its note may no longer be there.
live is_standing =
  @latest?.revision == editor.untimed_revision and @untimed == editor.saved.untimed()

pub live wish = if @is_standing { @latest?.wish } else { none }
pub live held = @wish?.note()
pub live is_snap = @wish is some(:snap(_, _))
pub live openings = @held.map(note => open_ticks(@current, note.branch, note.bounce)) else []
pub live outcome = outcome_of(@wish) catch refusal { some(Outcome.rewrite_refused(refusal)) }

pub live proposed: Score? = if @outcome is some(:keeps_tune(score) | :fits(score)) {
  score
} else {
  none
}

pub live new_net: Net? = @proposed?.grove.nets.get(@current.grove.nets.size)

// The player can listen to a proposal before deciding on it.
pub var is_auditioning = false
pub live sounding = if @is_auditioning and @proposed is some(score) { score } else { editor.score }

fn outcome_of(wish: Wish?) -> Outcome? fails RewriteRefusal {
  match try wish {
    :hold(_) | :transpose(_, 0) => none
    :move(note, tick) => outcome_of_move(note, tick)
    :snap(note, _) => :fits(snapped(@current, note.branch))
    :retune(note, pitch) => :keeps_tune(retuned(@current, note.branch, note.bounce, pitch))
    :erase(note) => :keeps_tune(erased(@current, note.branch, note.bounce))
    :write(branch, tick, pitch) => :keeps_tune(written(@current, branch, tick, pitch))
    :transpose(branch, steps) => :keeps_tune(transposed(@current, branch, steps))
  }
}

fn outcome_of_move(note: Note, tick: Int) -> Outcome {
  if @keeps_later_notes and moved(@current, note.branch, note.bounce, tick) is some(kept) {
    return :keeps_tune(kept)
  }

  score = fit(@current, note.branch, note.bounce, tick) catch refusal {
    return :move_refused(refusal)
  }

  :fits(score)
}

// The position that one of the grove's nets has in the proposal, unless it's taken down.
pub fn proposed_index(net: Size) -> Size? {
  some(:erase(note)) = @wish else return net
  if @proposed is none or net < note.net { return net }
  if net == note.net { none } else { net - 1 }
}

pub fn sounding_index(net: Size) -> Size? {
  if @is_auditioning { proposed_index(net) } else { net }
}

// The note as the timeline shows it, which is as it's wished if it's the one being edited.
pub fn as_shown(note: Note) -> Note {
  if @wish is some(:transpose(branch, steps)) and branch == note.branch {
    return Note { ..note, pitch: note.pitch + steps }
  }

  if @held != note { return note }
  match @wish {
    some(:move(_, tick) | :snap(_, tick)) => Note { ..note, age: tick * steps_per_tick }
    some(:retune(_, pitch)) => Note { ..note, pitch }
    else => note
  }
}

// The pitch of the note that's being written, even if it's refused.
pub fn new_pitch() -> Pitch? {
  some(:write(branch, tick, chosen)) = @wish else return none
  @new_net?.pitch else chosen else starting_pitch(@current, branch, tick)
}

pub fn ask(wish: Wish) {
  @latest = Request { wish, revision: editor.untimed_revision }
}

pub fn keep_later_notes(is_on: Bool) { @keeps_later_notes = is_on }
pub fn grip(is_on: Bool) { @is_gripped = is_on }
pub fn audition(is_on: Bool) { @is_auditioning = is_on }

pub fn accept() {
  score = @proposed else return
  if @is_snap and @held is some(note) { notices.report_hollow_notes(score, note.branch) }

  // Nets are known by their positions, which shift when one is taken down.
  if @wish is some(:erase(_)) { editor.select(none) }
  editor.commit(Grove { ..score.grove, tempo: editor.grove.tempo })
  cancel()
}

pub fn cancel() {
  @latest = none
  @is_gripped = false
  @is_auditioning = false
}
