// The notices that say why an edit wasn't made, or was made only in part.
import widgets/toasts
import ../rules/grove { most_nets }
import ../rules/score { Score }
import ../rules/snapping { hollow_count }
import ../rules/tuning { Pitch, highest_pitch }
import ./editor

pub fn explain_missing_net() {
  if editor.saved.nets.size == most_nets {
    toasts.show("A grove holds {most_nets} nets. Take one down first.")
  } else {
    toasts.show("There's no room. A net has to hang inside the grove, above the terraces.")
  }
}

pub fn report_hollow_notes(score: Score, branch: Size) {
  left = hollow_count(score, branch)
  if left > 0 {
    toasts.show(
      "{left.with_noun("bounce", "bounces")} couldn't be snapped. Drag a hollow note to see why."
    )
  }
}

pub fn report_scale_end(branch: Size, is_top: Bool) {
  (end, further): (Pitch, Str) = if is_top { (highest_pitch, "higher") } else { (0, "lower") }
  (name, lane) = (editor.grove.hour.note_name(end), editor.grove.branches[branch].variety.label)
  renew("The scale ends at {name}, so {lane} can't go any {further}.")
}

// Shows a notice in place of any copy that's still showing. Leaving the old copy instead wouldn't
// answer the new press, since it may be about to go, and a screen reader wouldn't say it again.
//
// widgets/toasts has no call that replaces or dismisses a plain toast, so this clicks the old one's
// ×. That relies on the widget's markup, and notices.tests fails if that changes.
action renew(notice: Text) {
  queue if running

  if Window.find(".toast > span", "").find_where(((text, _)) => text == notice) is some(index) {
    Window.click_match(".toast > button", index)

    // The click waits for the page to be drawn, and mustn't find the new copy there.
    await next_draw()
  }

  toasts.show(notice)
}
