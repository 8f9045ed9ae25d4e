// A proposal, drawn over the grove.
import ../rules/geometry { Point }
import ../rules/grove { Net }
import ../rules/meter { steps_per_tick }
import ../rules/move_refusal { MoveRefusal }
import ../rules/plan { impacts }
import ../rules/score { Note, Score }
import ../state/editor
import ../state/proposal
import ./drawing { px, xy }
import ./paths { Marks, line_through }
import ./shapes { Hammock }

pub view Preview() {
  wish = proposal.wish else return

  match proposal.outcome {
    some(:keeps_tune(score) | :fits(score)) => <Fitted branch={wish.branch()} score={score}/>
    some(:move_refused(refusal)) => if proposal.held is some(note) {
      <Refused note={note} refusal={refusal}/>
    }
    some(:rewrite_refused(_)) | none => {}
  }
}

// Whether the preview draws this net anew, with a name that the old one could stick out from under.
pub fn supersedes(index: Size) -> Bool {
  match proposal.outcome {
    // While a proposal is heard, the grove has its nets already.
    some(:keeps_tune(score) | :fits(score)) => not proposal.is_auditioning
      and proposal.proposed_index(index).map(it => score.grove.nets[it]) != editor.grove.nets[index]
    some(:move_refused(refusal)) => refusal.net is not none and proposal.held?.net == index
    some(:rewrite_refused(_)) | none => false
  }
}

view Fitted(branch: Size, score: Score) {
  flight = score.flights[branch]
  (was, now) = (impacts(editor.score, branch), impacts(score, branch))
  settled = now.find_where(impact => not was.has(impact)) else now.size
  parting = (was[settled..] + now[settled..]).map(impact => impact.step).min() else return

  <g class="preview">
    <path class="new-arc" d={line_through(flight.path[parting..])}/>
    <Marks marks={score.marks(branch)[parting / steps_per_tick..]}/>
    for index, net in editor.grove.nets key index {
      match proposal.proposed_index(index).map(it => score.grove.nets[it]) {
        some(rehung) => if rehung != net { <SlidNet index={index} net={rehung}/> }
        none => <g class="taken-down">
          <Hammock net={net} label={editor.grove.hour.note_name(net.pitch)}/>
          <Cross at={net.middle}/>
        </g>
      }
    }
    if proposal.new_net is some(net) {
      <Hammock net={net} label={editor.grove.hour.note_name(net.pitch)}/>
    }
    for i, bounce in flight.bounces[settled..] key i {
      <circle class="new-bounce" cx={px(bounce.olive.at.x)} cy={px(bounce.olive.at.y)} r="6"/>
    }
  </g>
}

view Refused(note: Note, refusal: MoveRefusal) {
  <g class="preview refused">
    if refusal.net is some(net) { <SlidNet index={note.net} net={net}/> }
    if refusal.clash is some(at) { <Cross at={at}/> }
  </g>
}

view Cross(at: Point) {
  <g class="clash" transform="translate({px(at.x)} {px(at.y)})">
    <circle r="11"/>
    <path d="M-4-4l8 8m0-8l-8 8"/>
  </g>
}

view SlidNet(index: Size, net: Net) {
  (from, to) = (editor.grove.nets[index].cord(), net.cord())

  <path class="rails" d="M{xy(from.from)}L{xy(to.from)}M{xy(from.to)}L{xy(to.to)}"/>
  <Hammock net={net} label={editor.grove.hour.note_name(net.pitch)}/>
}
