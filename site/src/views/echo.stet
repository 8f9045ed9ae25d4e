// A copy of a proposal's words, by the buttons that asked for it, while the bar's can't be read.
import widgets/floating
import ../state/legibility { Stepper }

pub view Echo(stepper: Stepper, children: view()) {
  var is_needed = false

  // Scrolling, a new size of window or a notice can hide the bar's words at any time.
  task watch {
    await next_draw()
    loop {
      @is_needed = legibility.needs_echo(stepper)
      _ = await Window.next_frame()
    }
  }

  if @is_needed {
    <floating.Panel id="echo" anchor={:element(stepper.anchor)}>
      // A screen reader has heard the bar's own words.
      <div class="echo" aria-hidden="true">children()</div>
    </floating.Panel>
  }
}
