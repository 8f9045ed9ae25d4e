import widgets/dialog { ConfirmDialog }
import widgets/toasts { ToastList }
import widgets/tooltips { Tooltips }
import ./sound/speaker { Speaker }
import ./sound/synth { Synth }
import ./state/deleting
import ./state/hand
import ./state/keys
import ./state/note_drag
import ./views/controls { Controls }
import ./views/inspector { Inspector }
import ./views/invitation { Invitation }
import ./views/proposal_bar { ProposalBar }
import ./views/stage { Stage }
import ./views/timeline { Timeline }

with Speaker = Synth {}

view Page() {
  <main
    on.keydown={
      deleting.press(event, :elsewhere)
      keys.press(event)
    }
    on.wheel={if hand.is_down or note_drag.is_under_way { event.prevent_default() }}
  >
    <header class="masthead">
      <h1>"Olives " <em>"on"</em> " Tuned Nets"</h1>
    </header>
    <Controls/>
    <Stage/>
    <Inspector/>
    <section
      class="timeline"
      aria-label="Timeline"
      on.keydown={
        deleting.press(event, :rest_of_timeline)
        keys.change_pitch(event, none)
      }
    >
      <ProposalBar/>
      <Timeline/>
    </section>
    <Invitation/>
    <ConfirmDialog/>
    <ToastList/>
    <Tooltips/>
  </main>
}
