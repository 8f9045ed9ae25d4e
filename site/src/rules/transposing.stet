// Moving all of a lane's notes along the scale, by recutting every net that its branch plays.
import ./composing { Obstacle, breadth }
import ./plan { Plan, carry_out, checked, plan_from }
import ./score { Score }
import ./sliding { slide_nets }
import ./tuning { highest_pitch }

pub fn stays_in_scale(score: Score, branch: Size, steps: Int) -> Bool {
  score.flights[branch].bounces.all(
    it => 0 <= score.grove.nets[it.net].pitch + steps <= highest_pitch
  )
}

// `steps` is negative to go down.
pub fn transposed(score: Score, branch: Size, steps: Int) -> Score fails Obstacle {
  require branch < score.flights.size and stays_in_scale(score, branch, steps)

  var plan = plan_from(score, branch, 0, 0)
  for bounce in score.flights[branch].bounces {
    if not plan.is_loose[bounce.net] { fail Obstacle.shared_net }
    plan.grove.nets[bounce.net].pitch = score.grove.nets[bounce.net].pitch + steps
  }

  if checked(score, plan, plan.grove.nets) is some(in_place) { return in_place }
  var found = slid(score, plan) else carry_out(score, plan, breadth) else fail Obstacle.no_way
  while with_a_net_put_back(score, plan, found) is some(nearer) { found = nearer }
  found
}

fn slid(score: Score, plan: Plan) -> Score? { checked(score, plan, try slide_nets(score, plan)) }

// A search may move a net that would have done where it was, as for the sake of elbow room.
fn with_a_net_put_back(score: Score, plan: Plan, found: Score) -> Score? {
  for i, net in plan.grove.nets {
    if found.grove.nets[i] == net { continue }
    var nets = found.grove.nets
    nets[i] = net
    if checked(score, plan, nets) is some(nearer) { return nearer }
  }

  none
}
