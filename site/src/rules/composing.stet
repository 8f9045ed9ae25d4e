// The edits on the timeline that keep every other note.
import ./fit { fit }
import ./flight { most_bounces }
import ./geometry { Point, Segment, pixel }
import ./grove { Net, Tilt, most_nets, width }
import ./meter { LoopTick, steps_per_tick }
import ./olive { Olive }
import ./plan { Cue, carry_out, plan_from }
import ./promises {
  adds_a_note, is_aloft, is_later_net, keeps_note, keeps_the_rest, rehangs_only_later_nets, sounds,
}
import ./rehanging { full_breadth }
import ./rewrite_refusal { RewriteRefusal, plays_another }
import ./score { Score }
import ./tuning { Pitch }

// The olives that could play a new note share this many ways, so that a crowd can't hold up the
// page.
const shared_breadth = 48

// The sixth lowest, for a new note that has none before it.
const opening_pitch: Pitch = 5

// An olive that leaves a net like this stays up for a while, with room for more nets on its arc.
const lob = Point { x: 150, y: -200 }
const turning_room: Int = 250 * pixel

// A move that `fit` allows, with the later notes kept. It's none if no way is found.
pub fn moved(score: Score, branch: Size, bounce: Size, tick: Int) -> Score? {
  require branch < score.flights.size and bounce < score.flights[branch].bounces.size
  spec was = score.flights[branch].bounces
  spec target = tick * steps_per_tick

  // The note lands on its tick, each of the others is kept, and none is added.
  claim if result is some(after) {
    sounds(after, branch, bounce, target, score.grove.nets[was[bounce].net].pitch)
      and after.flights[branch].bounces.size == was.size
      and every i in 0..was.size { i == bounce or keeps_note(score, after, branch, i, i) }
  }

  claim if result is some(after) {
    keeps_the_rest(score, after, branch, bounce, min(target, was[bounce].step))
      and after.grove.nets.size == score.grove.nets.size
      and rehangs_only_later_nets(score, after, branch, bounce)
  }

  claim if result is some(after) { after.grove.is_valid() }
  claim if result is not none { fit(score, branch, bounce, tick) succeeds }

  slid = fit(score, branch, bounce, tick) catch _ { return none }
  step = tick * steps_per_tick
  var plan = plan_from(score, branch, bounce, min(step, score.flights[branch].bounces[bounce].step))
  plan.grove = slid.grove
  plan.cues[bounce].step = step
  carry_out(score, plan, full_breadth)
}

// Adds a net, which is the last in the grove. With no pitch, it takes that of the note before it.
pub fn written(score: Score, branch: Size, tick: LoopTick, pitch: Pitch?) -> Score
    fails RewriteRefusal {
  require branch < score.flights.size
  spec step = tick * steps_per_tick
  spec has_olive = any age: Int { is_aloft(score, branch, step, age) }

  // An olive that's in the air on that tick plays the note.
  claim if succeeds {
    any age: Int {
      is_aloft(score, branch, step, age) and adds_a_note(score, result, branch, age, pitch)
    }
  }

  claim if succeeds { result.grove.is_valid() }
  claim if fails refusal {
    refusal
      == if score.grove.nets.size >= most_nets {
        :full_grove
      } else if has_olive {
        :no_way
      } else {
        :no_olive
      }
  }

  if score.grove.nets.size >= most_nets { fail RewriteRefusal.full_grove }
  ages = airborne(score, branch, tick)
  if ages.is_empty() { fail RewriteRefusal.no_olive }
  share = (shared_breadth / ages.size).clamp(1, full_breadth)
  for age in reverse ages {
    if written_at(score, branch, age, pitch, share) is some(grown) { return grown }
  }

  fail RewriteRefusal.no_way
}

// The ages of the olives that have left the branch by this tick and haven't landed, youngest first.
fn airborne(score: Score, branch: Size, tick: LoopTick) -> List<Int> {
  claim every age in result { is_aloft(score, branch, tick * steps_per_tick, age) }
  claim every age: Int {
    if is_aloft(score, branch, tick * steps_per_tick, age) { result.has(age) }
  }

  landing = score.flights[branch].path.size - 1
  score.olive_ages(branch, tick * steps_per_tick).filter(age => 0 < age < landing)
}

// The pitch that's tried first for a new note.
pub fn starting_pitch(score: Score, branch: Size, tick: LoopTick) -> Pitch {
  pitch_before(score, branch, airborne(score, branch, tick).last() else return opening_pitch)
}

fn pitch_before(score: Score, branch: Size, age: Int) -> Pitch {
  earlier = bounces_before(score, branch, age)
  if earlier == 0 { return opening_pitch }
  score.grove.nets[score.flights[branch].bounces[earlier - 1].net].pitch
}

fn bounces_before(score: Score, branch: Size, age: Int) -> Size {
  bounces = score.flights[branch].bounces
  bounces.find_where(bounce => bounce.step >= age) else bounces.size
}

fn written_at(score: Score, branch: Size, age: Int, pitch: Pitch?, share: Size) -> Score? {
  claim if result is some(after) {
    after.grove.is_valid() and adds_a_note(score, after, branch, age, pitch)
  }

  flight = score.flights[branch]
  if flight.bounces.size == most_bounces { return none }

  var olive = Olive { at: flight.path[age], velocity: flight.path[age + 1].minus(flight.path[age]) }
  net = lobbing_net(olive, pitch else pitch_before(score, branch, age))
  force = olive.rebound(net.cord())
  bounce = bounces_before(score, branch, age)
  var plan = plan_from(score, branch, bounce, age)
  plan.cues.insert(bounce, Cue { step: age, net: score.grove.nets.size, at: olive.at, force })
  plan.grove.nets.push(net)
  plan.may_move.push(true)
  carry_out(score, plan, share)
}

// The net that throws the olive up and onward, or back if it's near an edge. The search starts
// here.
fn lobbing_net(olive: Olive, pitch: Pitch) -> Net {
  claim result.pitch == pitch

  is_rightward = if olive.velocity.x == 0 {
    olive.at.x < width * pixel / 2
  } else {
    olive.at.x < if olive.velocity.x > 0 { width * pixel - turning_room } else { turning_room }
  }

  wanted = Point { ..lob, x: if is_rightward { lob.x } else { -lob.x } }
  level = Net { middle: olive.stride().middle(), pitch, tilt: 0 }
  tilts: List<Tilt> = List.filled_by(180, i => i - 90)
  tilt = tilts.min_by(tried => {
    var leaving = copy olive
    _ = leaving.rebound(Net { ..level, tilt: tried }.cord())
    leaving.velocity.minus(wanted).length()
  }) else panic("there are tilts to try")

  Net { ..level, tilt }
}

pub fn retuned(score: Score, branch: Size, bounce: Size, pitch: Pitch) -> Score
    fails RewriteRefusal {
  require branch < score.flights.size and bounce < score.flights[branch].bounces.size
  spec was = score.flights[branch].bounces

  // The note has the new pitch at its old time, each of the others is kept, and none is added.
  claim if succeeds {
    sounds(result, branch, bounce, was[bounce].step, pitch)
      and result.flights[branch].bounces.size == was.size
      and every i in 0..was.size { i == bounce or keeps_note(score, result, branch, i, i) }
  }

  claim if succeeds {
    keeps_the_rest(score, result, branch, bounce, was[bounce].step)
      and result.grove.nets.size == score.grove.nets.size
      and rehangs_only_later_nets(score, result, branch, bounce)
  }

  claim if succeeds { result.grove.is_valid() }
  claim if succeeds { not plays_another(score, branch, bounce) }
  claim if fails refusal {
    refusal == if plays_another(score, branch, bounce) { :busy_net } else { :no_way }
  }

  struck = score.flights[branch].bounces[bounce]
  if is_busy(score, branch, bounce) { fail RewriteRefusal.busy_net }
  var plan = plan_from(score, branch, bounce, struck.step)
  plan.grove.nets[struck.net].pitch = pitch
  carry_out(score, plan, full_breadth) else fail RewriteRefusal.no_way
}

pub fn erased(score: Score, branch: Size, bounce: Size) -> Score fails RewriteRefusal {
  require branch < score.flights.size and bounce < score.flights[branch].bounces.size
  spec was = score.flights[branch].bounces
  spec gone = was[bounce].net
  spec settled = max(bounce - 1, 0)

  // Each of the other notes is kept, and none is added.
  claim if succeeds {
    result.flights[branch].bounces.size == was.size - 1
      and (every i in 0..bounce { keeps_note(score, result, branch, i, i) })
      and every i in bounce + 1..was.size { keeps_note(score, result, branch, i, i - 1) }
  }

  // The path is the same up to the bounce just before, which so keeps its place.
  claim if succeeds {
    keeps_the_rest(
      score,
      result,
      branch,
      settled,
      if bounce > 0 { was[bounce - 1].step } else { 0 },
    )
  }

  // The note's own net is the one that's taken down.
  claim if succeeds {
    result.grove.nets.size == score.grove.nets.size - 1 and every i, hung in score.grove.nets {
      i == gone
        or is_later_net(score, branch, settled, i)
        or result.grove.nets[if i < gone { i } else { i - 1 }] == hung
    }
  }

  claim if succeeds { result.grove.is_valid() }
  claim if succeeds { not plays_another(score, branch, bounce) }
  claim if fails refusal {
    refusal == if plays_another(score, branch, bounce) { :busy_net } else { :no_way }
  }

  if is_busy(score, branch, bounce) { fail RewriteRefusal.busy_net }

  // The net just before may be tilted, to throw the olive over the gap.
  previous = max(bounce - 1, 0)
  parting = if bounce > 0 { score.flights[branch].bounces[previous].step } else { 0 }
  var plan = plan_from(score, branch, previous, parting)
  plan.is_pivoted = bounce > 0
  net = plan.cues.remove(bounce).net
  _ = plan.grove.nets.remove(net)
  _ = plan.may_move.remove(net)
  for edit cue in plan.cues {
    if cue.net > net { cue.net -= 1 }
  }

  carry_out(score, plan, full_breadth) else fail RewriteRefusal.no_way
}

// Whether this bounce's net plays any other, of any branch.
fn is_busy(score: Score, branch: Size, bounce: Size) -> Bool {
  claim result == plays_another(score, branch, bounce)

  net = score.flights[branch].bounces[bounce].net
  for other, flight in score.flights {
    for i, it in flight.bounces {
      if it.net == net and (other != branch or i != bounce) { return true }
    }
  }

  false
}
