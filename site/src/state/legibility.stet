// Sees that a proposal's words can be read, though in a small window the bar may be out of sight.
//
// As a rule, the page scrolls to the words. But a stepper has to stay under the finger, so after a
// press on one, the words come to it instead, as a copy that views/echo.stet draws.
import page { Rect }
import ./proposal

// The pairs of buttons whose presses add up: Higher and Lower, and Transpose up and down. The copy
// goes below or above the whole anchor, so it covers neither the stepper nor its neighbors.
pub table Stepper | anchor: Str {
  note            | ".proposal"
  lane            | ".inspector .pair"
}

// This is only set while `press` runs.
var being_pressed: Stepper? = none

// The stepper that asked for the latest proposal, if one did.
pub var asker: Stepper? = none

// A stepper's button makes its edit through this. If that proposes nothing, nothing changes here.
pub fn press(stepper: Stepper, make_edit: fn()) {
  @being_pressed = stepper
  make_edit()
  @being_pressed = none
}

pub fn show_new_words() {
  @asker = @being_pressed
  if @asker is none { scroll_to_words() }
}

// The page holds still during a drag.
pub fn scroll_to_words() {
  if proposal.is_gripped or proposal.outcome is none { return }
  Window.scroll("message", 0, 0)
  Window.scroll_into_view("message")
}

pub fn needs_echo(stepper: Stepper) -> Bool {
  is_in_sight(stepper.anchor) and not is_legible("#message")
}

fn window_rect() -> Rect {
  (width, height) = Window.size()
  Rect { x: 0.0, y: 0.0, width: F64(width), height: F64(height) }
}

fn is_in_sight(selector: Str) -> Bool {
  page.rect(selector) is some(box) and box.overlaps(window_rect())
}

fn is_legible(selector: Str) -> Bool {
  box = page.rect(selector) else return false
  is_covered = page.rect(".toasts:has(.toast)") is some(notices) and notices.overlaps(box)

  // The page scrolls by whole pixels, which can leave part of one outside.
  box.y > -1.0 and box.y + box.height < window_rect().height + 1.0 and not is_covered
}
