// The picture of the grove.
import ../rules/grove { height, width }
import ../state/editor
import ../state/fitting
import ./motion { Olives, RingingNet, RipeningBough }
import ./paths { FlightPath }
import ./preview { Preview }
import ./scenery { Scenery }

pub view Stage() {
  <div class="stage {editor.grove.hour.name}">
    <Scenery/>
    <svg
      id="grove"
      class.previewing={fitting.outcome is not none}
      viewBox="0 0 {width} {height}"
      preserveAspectRatio="xMidYMin meet"
      role="group"
      aria-label="The grove"
    >
      for net in 0..editor.grove.nets.size {
        <g class="net {editor.score.player_of(net)?.name else "silent"}">
          <RingingNet score={fitting.sounding} index={net}/>
        </g>
      }
      for branch in 0..editor.score.flights.size {
        <FlightPath score={editor.score} branch={branch}/>
        <RipeningBough score={editor.score} index={branch}/>
        <Olives score={fitting.sounding} branch={branch}/>
      }
      <Preview/>
    </svg>
  </div>
}
