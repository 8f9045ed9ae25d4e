// The picture of the grove.
import ../rules/grove { height, width }
import ../state/editor
import ./paths { FlightPath }
import ./pieces { Bough, Hammock }
import ./scenery { Scenery }

pub view Stage() {
  <div class="stage {editor.grove.hour.name}">
    <Scenery/>
    <svg
      id="grove"
      viewBox="0 0 {width} {height}"
      preserveAspectRatio="xMidYMin meet"
      role="group"
      aria-label="The grove"
    >
      for i, net in editor.grove.nets key i {
        <g class="net {editor.score.player_of(i)?.name else "silent"}">
          <Hammock net={net} label={editor.grove.hour.note_name(net.pitch)}/>
        </g>
      }
      for branch in 0..editor.score.flights.size {
        <FlightPath score={editor.score} branch={branch}/>
      }
      for i, branch in editor.grove.branches key i { <Bough branch={branch} ripeness={1.0}/> }
    </svg>
  </div>
}
