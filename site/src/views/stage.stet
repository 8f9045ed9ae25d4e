// The picture of the grove.
import ../rules/grips { Grip }
import ../rules/grove { height, width }
import ../state/deleting
import ../state/editor
import ../state/hand
import ../state/piece_edits
import ../state/proposal
import ./inspector { inspect }
import ./motion { Olives, RingingNet, RipeningBough }
import ./paths { FlightPath }
import ./preview { Preview, supersedes }
import ./scenery { Scenery }

table cursor_for(grip: Grip) -> Literal {
  :air        => "crosshair"
  :knot(_, _) => "ew-resize"
  else        => "grab"
}

// This lets the arrow keys go on from where the pointer left off.
fn focus_selected() {
  match editor.selected else return {
    :net(index) => Window.focus("net-{index}")
    :branch(index) => Window.focus("branch-{index}")
  }
}

pub view Stage() {
  <div class="stage {editor.grove.hour.name}">
    <Scenery/>
    <svg
      id="grove"
      class.previewing={proposal.outcome is not none}
      style.cursor={cursor_for(hand.hovered)}
      viewBox="0 0 {width} {height}"
      preserveAspectRatio="xMidYMin meet"
      role="group"
      aria-label="The grove"
      on.pointerdown={hand.press(event)}
      on.pointermove={hand.follow(event)}
      on.pointerup={
        hand.release(event)
        focus_selected()
      }
      on.pointercancel={hand.cancel()}
    >
      for net in 0..editor.grove.nets.size { <NetPiece index={net}/> }
      for branch in 0..editor.score.flights.size {
        <FlightPath score={editor.score} branch={branch}/>
        <BranchPiece index={branch}/>
        <Olives score={proposal.sounding} branch={branch}/>
      }
      <Preview/>
    </svg>
  </div>
}

view NetPiece(index: Size) {
  net = editor.grove.nets.get(index) else return

  <g
    id="net-{index}"
    class="piece net {editor.score.player_of(index)?.name else "silent"}"
    class.selected={editor.selected == :net(index)}
    class.superseded={supersedes(index)}
    tabindex="0"
    role="group"
    aria-label="{editor.grove.hour.note_name(net.pitch)} net"
    on.focus={editor.select(:net(index))}
    on.keydown={
      deleting.press(event, :net)
      piece_edits.nudge(:net(index), event)
    }
    on.keydown.enter={inspect(:net(index))}
  >
    if proposal.sounding_index(index) is some(sounding) {
      <RingingNet score={proposal.sounding} index={sounding}/>
    }
  </g>
}

view BranchPiece(index: Size) {
  branch = editor.grove.branches.get(index) else return

  <g
    id="branch-{index}"
    class="piece"
    class.selected={editor.selected == :branch(index)}
    tabindex="0"
    role="group"
    aria-label="{branch.variety.label} branch"
    on.focus={editor.select(:branch(index))}
    on.keydown={piece_edits.nudge(:branch(index), event)}
    on.keydown.enter={inspect(:branch(index))}
  >
    <RipeningBough score={editor.score} index={index}/>
  </g>
}
