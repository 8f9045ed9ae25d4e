// The picture of the grove.
import ../rules/grove { height, width }
import ../state/editor
import ./motion { Olives, RingingNet, RipeningBough }
import ./paths { FlightPath }
import ./scenery { Scenery }

pub view Stage() {
  <div class="stage {editor.grove.hour.name}">
    <Scenery/>
    <svg
      id="grove"
      viewBox="0 0 {width} {height}"
      preserveAspectRatio="xMidYMin meet"
      role="group"
      aria-label="The grove"
    >
      for net in 0..editor.grove.nets.size {
        <g class="net {editor.score.player_of(net)?.name else "silent"}">
          <RingingNet score={editor.score} index={net}/>
        </g>
      }
      for branch in 0..editor.score.flights.size {
        <FlightPath score={editor.score} branch={branch}/>
        <RipeningBough score={editor.score} index={branch}/>
        <Olives score={editor.score} branch={branch}/>
      }
    </svg>
  </div>
}
