// The panel for whichever net or branch is selected.
import icons { Icon }
import ../rules/grove { Branch, Net, most_branches }
import ../rules/meter { Interval, LoopTick }
import ../rules/snapping { hollow_count }
import ../rules/tuning { highest_pitch, length_of }
import ../state/editor { Piece }
import ../state/legibility
import ../state/note_edits
import ../state/piece_edits
import ../state/proposal
import ./slider { Slider }
import ./wording { beat_name }

// Tab is no way to get here, since it selects each piece and note that it passes.
pub fn inspect(piece: Piece) {
  editor.select(piece)
  Window.focus("inspector")
}

pub view Inspector() {
  <section id="inspector" class="inspector" aria-label="Selection" tabindex="-1">
    match editor.selected {
      some(:net(index)) => <NetPanel key={index} index={index}/>
      some(:branch(index)) => <BranchPanel key={index} index={index}/>
      none => <Introduction/>
    }
  </section>
}

view Introduction() {
  <ol>
    <li>
      <strong>"Press Play."</strong>
      " Each bounce is a note, and the marks on each path count the beats."
    </li>
    <li>
      <strong>"Drag across the sky"</strong>
      " to stretch a net. Shorter nets sound higher. Pull a knot to retune one."
    </li>
    <li>
      <strong>"Compose on the timeline."</strong>
      " Move, write, retune or erase a note. See how the nets would be rehung, and then accept or cancel."
    </li>
  </ol>
  <button
    disabled={editor.grove.branches.size == most_branches}
    on.click={piece_edits.add_branch()}
  >
    <Icon name={icons.plus}/>"Add a branch"
  </button>
}

view Heading(children: view(), ...header) {
  <header ...>
    <h2>children()</h2>
    <button class="ghost icon small" aria-label="Deselect" on.click={editor.select(none)}>
      <Icon name={icons.x}/>
    </button>
  </header>
}

view NetPanel(index: Size) {
  net = editor.grove.nets.get(index) else return
  variety = editor.score.player_of(index)

  <Heading class="tinted {variety?.name else "silent"}">
    "{editor.grove.hour.note_name(net.pitch)} net"
  </Heading>
  <Slider>
    <span>
      "Pitch"
      <output>
        "{length_of(net.pitch)} cm, {editor.grove.hour.hertz(net.pitch).to_fixed(0)} Hz"
      </output>
    </span>
    <input
      type="range"
      aria-label="Pitch"
      min="0"
      max={highest_pitch}
      value={net.pitch}
      on.input={piece_edits.adjust_net(index, Net { ..net, pitch: value })}
    />
  </Slider>
  <Slider>
    <span>"Tilt" <output>"{net.tilt}°"</output></span>
    <input
      type="range"
      aria-label="Tilt"
      min="-90"
      max="90"
      value={net.tilt}
      on.input={piece_edits.adjust_net(index, Net { ..net, tilt: value })}
    />
  </Slider>
  <button on.click={piece_edits.remove_selected()}>
    <Icon name={icons.scissors}/>"Take it down"
  </button>
  if variety is none {
    <p>"No olive lands here, so it's silent. Drag it onto a flight path."</p>
  }
}

view BranchPanel(index: Size) {
  branch = editor.grove.branches.get(index) else return
  drop_tick: LoopTick = branch.drop_tick % branch.interval.ticks
  is_silent = editor.score.flights[index].bounces.is_empty()

  <Heading class="tinted {branch.variety.name}">"{branch.variety.label} branch"</Heading>
  <select
    aria-label="How often it drops"
    value={branch.interval}
    on.change={
      piece_edits.adjust_branch(index, Branch { ..branch, interval: value })
      editor.keep_draft()
    }
  >
    for interval in Interval.all { <option value={interval.name}>{interval.label}</option> }
  </select>
  <Slider>
    <span>"First drop" <output>{beat_name(branch.first_drop())}</output></span>
    <input
      type="range"
      key={branch.interval}
      aria-label="First drop"
      min="0"
      max={branch.interval.ticks - 1}
      value={drop_tick}
      on.input={piece_edits.adjust_branch(index, Branch { ..branch, drop_tick: value })}
    />
  </Slider>
  <div class="pair">
    <button on.click={piece_edits.hang_net(index)}><Icon name={icons.plus}/>"Hang a net"</button>
    <button
      data-tip="Fit each hollow note to a tick beside it"
      disabled={hollow_count(editor.score, index) == 0}
      on.click={
        note_edits.snap(index)
        if proposal.is_snap { Window.focus("accept") }
      }
    >
      <Icon name={icons.magnet}/>"Snap to ticks"
    </button>
    <button
      disabled={is_silent}
      on.click={legibility.press(:lane, () => note_edits.transpose(index, 1))}
    >
      "Transpose up"
    </button>
    <button
      disabled={is_silent}
      on.click={legibility.press(:lane, () => note_edits.transpose(index, -1))}
    >
      "Transpose down"
    </button>
  </div>
  <button disabled={editor.grove.branches.size == 1} on.click={piece_edits.remove_selected()}>
    <Icon name={icons.scissors}/>"Prune this branch"
  </button>
}
