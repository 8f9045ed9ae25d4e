// Dragging things in the grove.
import ../rules/geometry { Point, Segment, pixel }
import ../rules/grips { Grip, dragged, grip_at }
import ../rules/grove { height, width }
import ./editor { Piece }
import ./notices
import ./player
import ./proposal
import ./tolerances { finger_reach, least_drag, least_new_net, mouse_reach }

data Gesture { press: PointerEvent, grip: Grip, revision: Int, has_moved: Bool = false }

var latest: Gesture? = none

pub live is_down = @latest is not none

// What a press would take hold of, where the pointer is now.
pub var hovered = Grip.air

fn gesture_of(event: PointerEvent) -> Gesture? {
  if @latest?.press.id == event.id and @latest?.revision == editor.revision {
    @latest
  } else {
    none
  }
}

pub fn press(event: PointerEvent) {
  if event.button != 0 { return }

  // A second finger means a pinch or a resting palm, and not an edit.
  is_second_finger = event.touch and @latest is not none
  cancel()
  if is_second_finger { return }

  proposal.cancel()
  grip = grip_under(event)
  @latest = Gesture { press: event, grip, revision: editor.revision }
  editor.select(piece_of(grip))
  player.pluck_selected()
}

pub fn follow(event: PointerEvent) {
  gesture = gesture_of(event) else {
    @hovered = grip_under(event)
    return
  }

  drag = travel(gesture.press, event)
  least = if gesture.grip == :air { least_new_net } else { least_drag }
  if not gesture.has_moved and drag.span().length() < in_grove_units(least, event) { return }
  @latest = Gesture { ..gesture, has_moved: true }

  // Past an edge, a net stays at the last place where it fitted.
  edited = dragged(editor.saved, gesture.grip, drag) else return
  pitch_before = editor.selected_net?.pitch
  editor.preview(edited)
  if gesture.grip == :air { editor.select(:net(editor.saved.nets.size)) }
  if editor.selected_net?.pitch != pitch_before { player.pluck_selected() }
}

pub fn release(event: PointerEvent) {
  gesture = gesture_of(event) else return cancel()
  if gesture.grip == :air and gesture.has_moved and editor.grove == editor.saved {
    notices.explain_missing_net()
  }

  @latest = none
  editor.keep_draft()
}

pub fn cancel() {
  @latest = none
  editor.discard_draft()
}

fn piece_of(grip: Grip) -> Piece? {
  match grip {
    :air => none
    :net(index) | :knot(index, _) => :net(index)
    :branch(index) => :branch(index)
  }
}

fn grip_under(event: PointerEvent) -> Grip {
  reach = in_grove_units(if event.touch { finger_reach } else { mouse_reach }, event)
  grip_at(editor.saved, place_of(event), reach)
}

// This is measured in the window, so it's as far as the hand went even if the page has moved.
fn travel(start: PointerEvent, end: PointerEvent) -> Segment {
  from = place_of(start)
  shift = Point {
    x: in_grove_units(end.client_x - start.client_x, start),
    y: in_grove_units(end.client_y - start.client_y, start),
  }

  Segment { from, to: from.plus(shift) }
}

// The picture is scaled to fit its element, in which it hangs from the middle of the top edge.
fn place_of(event: PointerEvent) -> Point {
  Point {
    x: width * pixel / 2 + in_grove_units(event.x - event.width / 2.0, event),
    y: in_grove_units(event.y, event),
  }
}

fn in_grove_units(screen_pixels: F64, event: PointerEvent) -> Int {
  scale = min(event.width / F64(width), event.height / F64(height))
  (screen_pixels / scale).round().to_int_clamped(-100_000, 100_000) * pixel
}
