// Moving all of a lane's notes along the scale, by recutting every net that its branch plays.
import ./plan { Plan, carry_out, checked, fulfills, plan_from }
import ./promises { is_recut_in_place, keeps_the_rest, plays, sounds }
import ./rehanging { full_breadth }
import ./rewrite_refusal { RewriteRefusal, shares_a_net }
import ./score { Score }
import ./sliding { slide_nets }
import ./tuning { highest_pitch }

pub fn stays_in_scale(score: Score, branch: Size, steps: Int) -> Bool {
  score.flights[branch].bounces.all(
    it => 0 <= score.grove.nets[it.net].pitch + steps <= highest_pitch
  )
}

// `steps` is negative to go down.
pub fn transposed(score: Score, branch: Size, steps: Int) -> Score fails RewriteRefusal {
  require branch < score.flights.size and stays_in_scale(score, branch, steps)
  spec was = score.flights[branch].bounces

  // Each note moves by the same steps and keeps its exact time, and none is added or lost.
  claim if succeeds {
    result.flights[branch].bounces.size == was.size and every i, it in was {
      sounds(result, branch, i, it.step, score.grove.nets[it.net].pitch + steps)
    }
  }

  // The other branches are left alone, and so is each net that this one doesn't play.
  claim if succeeds {
    keeps_the_rest(score, result, branch, 0, 0)
      and result.grove.nets.size == score.grove.nets.size
      and every i, net in score.grove.nets { plays(was, i) or result.grove.nets[i] == net }
  }

  // If recutting the nets where they hang is enough, that's all that's done.
  claim every plain: Score {
    if is_recut_in_place(score, plain, branch, steps) and not shares_a_net(score, branch) {
      succeeds and result.grove == plain.grove
    }
  }

  claim if succeeds { result.grove.is_valid() }
  claim if succeeds { not shares_a_net(score, branch) }
  claim if fails refusal {
    refusal == if shares_a_net(score, branch) { :shared_net } else { :no_way }
  }

  var plan = plan_from(score, branch, 0, 0)
  for at, bounce in score.flights[branch].bounces {
    invariant every i, net in score.grove.nets {
      plan.grove.nets[i].middle == net.middle
        and plan.grove.nets[i].tilt == net.tilt
        and plan.grove.nets[i].pitch == net.pitch + if plays(was[..at], i) { steps } else { 0 }
    }

    if not plan.may_move[bounce.net] { fail RewriteRefusal.shared_net }
    plan.grove.nets[bounce.net].pitch = score.grove.nets[bounce.net].pitch + steps
  }

  if checked(score, plan, plan.grove.nets) is some(in_place) { return in_place }
  var found =
    slid(score, plan) else carry_out(score, plan, full_breadth) else fail RewriteRefusal.no_way
  while with_a_net_put_back(score, plan, found) is some(nearer) {
    invariant found.grove.is_valid() and fulfills(found, plan, score)

    found = nearer
  }

  found
}

fn slid(score: Score, plan: Plan) -> Score? {
  claim if result is some(after) { after.grove.is_valid() and fulfills(after, plan, score) }

  checked(score, plan, try slide_nets(score, plan))
}

// A search may move a net that would have done where it was, as for the sake of elbow room.
fn with_a_net_put_back(score: Score, plan: Plan, found: Score) -> Score? {
  claim if result is some(after) { after.grove.is_valid() and fulfills(after, plan, score) }

  for i, net in plan.grove.nets {
    if found.grove.nets[i] == net { continue }
    var nets = found.grove.nets
    nets[i] = net
    if checked(score, plan, nets) is some(nearer) { return nearer }
  }

  none
}
