// The background of a lane, where a click or the keys choose a tick to write on.
import ../rules/meter { LoopTick, steps_per_tick, ticks_per_loop }
import ../state/editor
import ../state/note_edits
import ../state/proposal
import ./lane { note_id, percent_along }
import ./wording { beat_name }

pub view Pen(branch: Size, label: Str, children: view()) {
  var tick: LoopTick = 0
  live is_asked = proposal.wish is some(:write(lane, at, _)) and lane == branch and at == @tick

  fn go_to(wanted: Int) {
    next = wanted.clamp(0, ticks_per_loop - 1)
    if @is_asked and next != @tick { proposal.cancel() }
    @tick = next
  }

  fn step_by(ticks: Int) {
    go_to(@tick + ticks)
    Window.scroll_into_view("nib-{branch}")
  }

  // A tick that isn't empty leads to its note instead.
  fn choose() {
    notes = editor.score.notes_of(branch)
    if notes.first_where(it => it.step() == @tick * steps_per_tick) is some(note) {
      note_edits.hold(note)
      Window.focus(note_id(note))
    } else if not @is_asked {
      note_edits.write(branch, @tick)
    }
  }

  <div
    class="pen"
    role="slider"
    tabindex="0"
    aria-label={label}
    aria-valuemin="0"
    aria-valuemax={ticks_per_loop - 1}
    aria-valuenow={@tick}
    aria-valuetext={beat_name(@tick * steps_per_tick)}
    on.focus={editor.select(none)}
    on.click={
      go_to((event.x / event.width * F64(ticks_per_loop)).to_int_clamped())
      choose()
    }
    on.keydown.left.prevent={step_by(-1)}
    on.keydown.right.prevent={step_by(1)}
    on.keydown.enter={
      if event.repeat { return }
      if @is_asked { proposal.accept() } else { choose() }
    }
  >
    <span
      id="nib-{branch}"
      class="nib"
      style.left="{percent_along(F64(@tick * steps_per_tick))}%"
    ></span>
    children()
  </div>
}
