// The loop from left to right, with a lane for each branch.
import ../rules/meter { beats_per_loop, steps_per_beat }
import ../state/editor
import ../state/player
import ./lane { Lane, percent_along }

pub view Timeline() {
  <div class="scroller">
    <div class="lanes">
      <div class="ruler" aria-hidden="true">
        for beat in 0..beats_per_loop {
          <span style.left="{percent_along(F64(beat * steps_per_beat))}%">"{beat + 1}"</span>
        }
      </div>
      for branch in 0..editor.grove.branches.size { <Lane index={branch}/> }
      <div class="sweep"><Playhead/></div>
    </div>
  </div>
}

view Playhead() {
  <div class="playhead" style.translate="{percent_along(player.position)}%"></div>
}
