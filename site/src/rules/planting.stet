// Lays out a grove that plays a given tune, by hanging each net where the olive will be on its
// tick.
import random { Rng }
import ./fit { follow_arc }
import ./geometry { Point, Segment, pixel, pixels }
import ./grove { Branch, Grove, Net, Tilt, TipX, TipY, Variety, is_in_grove }
import ./meter { Interval, LoopTick, Tempo, steps_per_tick }
import ./score { Score }
import ./tuning { Hour, Pitch }

const tries_per_grove = 12
const tries_per_branch = 20
const tries_per_net = 6

const steepest_tilt = 60
const least_gap: Int = 34 * pixel

// What one branch plays. Each note is a tick, counted from the drop, and a pitch.
pub data Part {
  variety: Variety,
  interval: Interval,
  drop_tick: LoopTick,
  notes: List<(Int, Pitch)>,
}

pub data Tune { hour: Hour, tempo: Tempo, parts: List<Part> }

// The same seed always gives the same grove, or none if the search finds no room for the tune.
pub fn plant(tune: Tune, seed: Int) -> Grove? {
  var rng = random.new(seed)
  for _ in 0..tries_per_grove {
    if try_grove(tune, edit rng) is some(planted) { return planted }
  }

  none
}

fn try_grove(tune: Tune, edit rng: Rng) -> Grove? {
  var score = Score(Grove { branches: [], nets: [], hour: tune.hour, tempo: tune.tempo })
  for part in tune.parts { score = try add_part(score, part, edit rng) }
  score.grove
}

fn add_part(score: Score, part: Part, edit rng: Rng) -> Score? {
  for _ in 0..tries_per_branch {
    if try_branch(score, part, edit rng) is some(grown) { return grown }
  }

  none
}

fn try_branch(score: Score, part: Part, edit rng: Rng) -> Score? {
  x: TipX = rng.between(90, 990)
  y: TipY = rng.between(70, 130)
  if score.grove.branches.any(other => (other.x - x).abs() < 170) { return none }

  var edited = copy score.grove
  Part { variety, interval, drop_tick, notes } = part
  edited.branches.push(Branch { x, y, variety, interval, drop_tick })
  hang_nets(Score(edited), notes, 0, edit rng)
}

// Hangs the last branch's nets from this bounce on. A tilt that leads nowhere is taken back.
fn hang_nets(score: Score, notes: [(Int, Pitch)], bounce: Size, edit rng: Rng) -> Score? {
  branch = score.flights.size - 1
  (tick, pitch) = notes.get(bounce) else {
    // On its way to the ground, the olive mustn't play anything more.
    return if score.flights[branch].bounces.size == notes.size { score } else { none }
  }

  step = tick * steps_per_tick
  olive = follow_arc(score.flights[branch], bounce, step) catch _ { return none }
  for _ in 0..tries_per_net {
    tilt: Tilt = rng.between(-steepest_tilt, steepest_tilt)
    net = Net { middle: olive.stride().middle(), pitch, tilt }
    if not (is_struck_squarely(net, olive.velocity) and has_room(net, score.grove.nets)) {
      continue
    }

    grown = with_bounce(score, net, branch, bounce, step) else continue
    if hang_nets(grown, notes, bounce + 1, edit rng) is some(finished) { return finished }
  }

  none
}

// The olive comes down on the net at 30 degrees or more, since a graze doesn't look like a note.
pub fn is_struck_squarely(net: Net, velocity: Point) -> Bool {
  span = net.cord().span()
  2 * span.cross(velocity) >= span.length() * velocity.length()
}

// The score with one more net, if that gives the branch this bounce and disturbs no other branch.
pub fn with_bounce(score: Score, net: Net, branch: Size, bounce: Size, step: Int) -> Score? {
  var edited = score.grove
  edited.nets.push(net)
  grown = Score(edited)
  bounces = grown.flights[branch].bounces
  if bounces.find_where(it => it.net == score.grove.nets.size) != bounce { return none }
  for other, flight in score.flights {
    if other != branch and grown.flights[other] != flight { return none }
  }

  if bounces[bounce].step == step { grown } else { none }
}

// A net needs air round it, to look tidy and to leave the player room to slide it.
pub fn has_room(net: Net, others: [Net]) -> Bool {
  points = points_along(net.cord())
  taken = others.flat_map(other => points_along(other.cord()))
  points.all(
    point => is_in_grove(point.plus(pixels(-30, 40))) and is_in_grove(point.plus(pixels(30, -130)))
  ) and points.all(point => taken.all(other => point.minus(other).length() >= least_gap))
}

fn points_along(cord: Segment) -> List<Point> {
  List.filled_by(7, i => cord.from.plus(cord.span().times(i, over: 6)))
}
