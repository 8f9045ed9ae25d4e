// All that moves as the loop plays. Each is worked out from the loop's position, and keeps no
// state.
import ../rules/meter { steps_per_loop }
import ../rules/score { Note, Score }
import ../state/player
import ./drawing { px }
import ./shapes { Bough, Fruit, Hammock }

// These are in steps.
const ringing_time = 56.0
const fading_time = 6.0

fn steps_since(step: Int, period: Int) -> F64 {
  (player.position - F64(step)).floor_mod(F64(period))
}

pub view RipeningBough(score: Score, index: Size) {
  branch = score.grove.branches.get(index) else return
  gap = branch.interval.steps()

  <Bough branch={branch} ripeness={steps_since(branch.first_drop(), gap) / F64(gap)}/>
}

pub view Olives(score: Score, branch: Size) {
  path = score.flights[branch].path
  between = player.position - player.position.floor()

  for i, age in score.olive_ages(branch, player.position.to_int_clamped()) key i {
    here = path[age]
    stride = path[min(age + 1, path.size - 1)].minus(here)
    x = px(here.x) + px(stride.x) * between
    y = px(here.y) + px(stride.y) * between

    // An olive turns as it travels sideways, as if it were rolling.
    <g
      class="olive {score.grove.branches[branch].variety.name}"
      transform="translate({x} {y}) rotate({(x - px(path[0].x)) * 2.0})"
      opacity={min(F64(path.size - age) / fading_time, 1.0)}
    >
      <Fruit/>
    </g>
  }
}

pub view RingingNet(score: Score, index: Size) {
  live strikes = score.notes().filter(note => note.net == index)
  live latest = @strikes.min_by(
    note => (player.position.to_int_clamped() - note.step()).floor_mod(steps_per_loop)
  )
  live progress = @latest.map(note => ringing_progress(note)) else 1.0
  live depth = @latest.map(note => 4.0 + F64(note.force) / 40.0) else 0.0
  live give = @depth * (@progress * 19.0).sin() * (1.0 - @progress).powi(2)

  net = score.grove.nets.get(index) else return

  <Hammock net={net} label={score.grove.hour.note_name(net.pitch)} give={@give}/>
  if @progress < 1.0 and @latest is some(note) {
    at = score.flights[note.branch].path[note.age]
    <circle
      class="ripple"
      cx={px(at.x)}
      cy={px(at.y)}
      r={10.0 + 34.0 * @progress.sqrt()}
      opacity={(1.0 - @progress).powi(2)}
    />
  }
}

// Goes from 0 as the note sounds to 1 when its net is still again.
pub fn ringing_progress(note: Note) -> F64 {
  min(steps_since(note.step(), steps_per_loop) / ringing_time, 1.0)
}
