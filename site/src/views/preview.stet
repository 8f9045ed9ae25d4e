// A proposed move, drawn over the grove.
import ../rules/fit { Refusal }
import ../rules/grove { Net }
import ../rules/meter { steps_per_tick }
import ../rules/score { Note, Score }
import ../state/editor
import ../state/fitting
import ./drawing { px, xy }
import ./paths { Marks, line_through }
import ./pieces { Hammock }

pub view Preview() {
  note = fitting.held else return

  match fitting.outcome {
    some(:keeps_tune(score) | :fits(score)) => <Fitted note={note} score={score}/>
    some(:refused(refusal)) => <Refused note={note} refusal={refusal}/>
    none => {}
  }
}

view Fitted(note: Note, score: Score) {
  flight = score.flights[note.branch]
  parting = min(note.age, flight.bounces[note.bounce].step)

  <g class="preview">
    <path class="new-arc" d={line_through(flight.path[parting..])}/>
    <Marks marks={score.marks(note.branch)[parting / steps_per_tick..]}/>
    for index, net in score.grove.nets key index {
      if net != editor.grove.nets[index] { <SlidNet index={index} net={net}/> }
    }
    for i, bounce in flight.bounces[note.bounce..] key i {
      <circle class="new-bounce" cx={px(bounce.olive.at.x)} cy={px(bounce.olive.at.y)} r="6"/>
    }
  </g>
}

view Refused(note: Note, refusal: Refusal) {
  <g class="preview refused">
    if refusal.net is some(net) { <SlidNet index={note.net} net={net}/> }
    if refusal.clash is some(at) {
      <g class="clash" transform="translate({px(at.x)} {px(at.y)})">
        <circle r="11"/>
        <path d="M-4-4l8 8m0-8l-8 8"/>
      </g>
    }
  </g>
}

view SlidNet(index: Size, net: Net) {
  (from, to) = (editor.grove.nets[index].cord(), net.cord())

  <path class="rails" d="M{xy(from.from)}L{xy(to.from)}M{xy(from.to)}L{xy(to.to)}"/>
  <Hammock net={net} label={editor.grove.hour.note_name(net.pitch)}/>
}
