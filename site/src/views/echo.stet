// A copy of a proposal's words, by the buttons that asked for it, while the bar's can't be read.
import page { Rect }
import widgets/floating
import ../state/proposal { Stepper }

// The copy goes below or above all of this, so it covers neither the stepper nor its neighbors.
table anchor_of(stepper: Stepper) -> Str {
  :note => ".proposal"
  :lane => ".inspector .pair"
}

pub view Echo(stepper: Stepper, children: view()) {
  var is_needed = false

  // Scrolling, a new size of window or a notice can hide the bar's words at any time.
  task watch {
    await next_draw()
    loop {
      @is_needed = is_in_sight(anchor_of(stepper)) and not is_legible("#message")
      _ = await Window.next_frame()
    }
  }

  if @is_needed {
    <floating.Panel id="echo" anchor={:element(anchor_of(stepper))}>
      // A screen reader has heard the bar's own words.
      <div class="echo" aria-hidden="true">children()</div>
    </floating.Panel>
  }
}

fn window_rect() -> Rect {
  (width, height) = Window.size()
  Rect { x: 0.0, y: 0.0, width: F64(width), height: F64(height) }
}

fn is_in_sight(selector: Str) -> Bool {
  page.rect(selector) is some(box) and box.overlaps(window_rect())
}

fn is_legible(selector: Str) -> Bool {
  box = page.rect(selector) else return false
  is_covered = page.rect(".toasts:has(.toast)") is some(notices) and notices.overlaps(box)

  // The page scrolls by whole pixels, which can leave part of one outside.
  box.y > -1.0 and box.y + box.height < window_rect().height + 1.0 and not is_covered
}
