// The edits on the timeline that keep every other note.
import ./fit { fit }
import ./meter { steps_per_tick }
import ./plan { carry_out, plan_from }
import ./score { Score }
import ./tuning { Pitch }

// How many ways the search keeps after each bounce.
const breadth = 16

pub table Obstacle | words: Str {
  busy_net         | "Its net plays another bounce too."
  no_way           | "No way was found that keeps every other note."
}

// A move that `fit` allows, with the later notes kept. It's none if no way is found.
pub fn moved(score: Score, branch: Size, bounce: Size, tick: Int) -> Score? {
  require branch < score.flights.size and bounce < score.flights[branch].bounces.size

  slid = fit(score, branch, bounce, tick) catch _ { return none }
  step = tick * steps_per_tick
  var plan = plan_from(score, branch, bounce, min(step, score.flights[branch].bounces[bounce].step))
  plan.grove = slid.grove
  plan.cues[bounce].step = step
  carry_out(score, plan, breadth)
}

pub fn retuned(score: Score, branch: Size, bounce: Size, pitch: Pitch) -> Score fails Obstacle {
  require branch < score.flights.size and bounce < score.flights[branch].bounces.size

  struck = score.flights[branch].bounces[bounce]
  if is_busy(score, branch, bounce) { fail Obstacle.busy_net }
  var plan = plan_from(score, branch, bounce, struck.step)
  plan.grove.nets[struck.net].pitch = pitch
  carry_out(score, plan, breadth) else fail Obstacle.no_way
}

pub fn erased(score: Score, branch: Size, bounce: Size) -> Score fails Obstacle {
  require branch < score.flights.size and bounce < score.flights[branch].bounces.size

  if is_busy(score, branch, bounce) { fail Obstacle.busy_net }

  // The net just before may be tilted, to throw the olive over the gap.
  previous = max(bounce - 1, 0)
  parting = if bounce > 0 { score.flights[branch].bounces[previous].step } else { 0 }
  var plan = plan_from(score, branch, previous, parting)
  plan.is_pivoted = bounce > 0
  net = plan.cues.remove(bounce).net
  _ = plan.grove.nets.remove(net)
  _ = plan.is_loose.remove(net)
  for edit cue in plan.cues {
    if cue.net > net { cue.net -= 1 }
  }

  carry_out(score, plan, breadth) else fail Obstacle.no_way
}

// Whether this bounce's net plays any other, of any branch.
fn is_busy(score: Score, branch: Size, bounce: Size) -> Bool {
  net = score.flights[branch].bounces[bounce].net
  for other, flight in score.flights {
    for i, it in flight.bounces {
      if it.net == net and (other != branch or i != bounce) { return true }
    }
  }

  false
}
