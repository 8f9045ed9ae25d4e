// Changing nets and branches with the buttons, sliders and keys.
import ../rules/adding { with_net_under, with_new_branch }
import ../rules/geometry { Segment, pixels }
import ../rules/grips { Grip, dragged }
import ../rules/grove { Branch, Net }
import ./editor
import ./notices
import ./player

// These two only change the draft, so that a whole pull of a slider is one step to undo.
pub fn adjust_net(index: Size, net: Net) {
  if not net.is_in_grove() { return }
  is_retuned = net.pitch != editor.grove.nets[index].pitch
  var edited = copy editor.grove
  edited.nets[index] = net
  editor.preview(edited)
  if is_retuned { player.pluck_selected() }
}

pub fn adjust_branch(index: Size, branch: Branch) {
  var edited = copy editor.grove
  edited.branches[index] = branch
  editor.preview(edited)
}

pub fn nudge(grip: Grip, event: KeyEvent) {
  distance = if event.shift { 1 } else { 8 }
  to = match event.key {
    "ArrowLeft" => pixels(-distance, 0)
    "ArrowRight" => pixels(distance, 0)
    "ArrowUp" => pixels(0, -distance)
    "ArrowDown" => pixels(0, distance)
    else => return
  }

  event.prevent_default()
  editor.commit(dragged(editor.grove, grip, Segment { from: pixels(0, 0), to }) else return)
}

pub fn add_branch() {
  edited = with_new_branch(editor.grove) else return
  editor.select(:branch(editor.grove.branches.size))
  editor.commit(edited)
}

pub fn hang_net(branch: Size) {
  edited = with_net_under(editor.score, branch) else return notices.explain_missing_net()
  editor.select(:net(editor.grove.nets.size))
  editor.commit(edited)
}

pub fn remove_selected() {
  var edited = copy editor.grove
  match editor.selected {
    some(:net(index)) => _ = edited.nets.remove(index)
    some(:branch(index)) if edited.branches.size > 1 => _ = edited.branches.remove(index)
    else => return
  }

  editor.select(none)
  editor.commit(edited)
}
