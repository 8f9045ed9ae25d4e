// The edits on the timeline that keep every other note.
import ./fit { fit }
import ./meter { steps_per_tick }
import ./plan { carry_out, plan_from }
import ./score { Score }

// How many ways the search keeps after each bounce.
const breadth = 16

// A move that `fit` allows, with the later notes kept. It's none if no way is found.
pub fn moved(score: Score, branch: Size, bounce: Size, tick: Int) -> Score? {
  require branch < score.flights.size and bounce < score.flights[branch].bounces.size

  slid = fit(score, branch, bounce, tick) catch _ { return none }
  step = tick * steps_per_tick
  var plan = plan_from(score, branch, bounce, min(step, score.flights[branch].bounces[bounce].step))
  plan.grove = slid.grove
  plan.cues[bounce].step = step
  carry_out(score, plan, breadth)
}
