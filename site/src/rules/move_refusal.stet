// Why `fit` refuses to move a note, and what has to be true for it to give each reason.
import ./flight { Flight, is_gone }
import ./geometry { Point }
import ./grove { Net }
import ./olive { Olive, gravity }
import ./promises { differs_by_a_slide, is_shared, plays }
import ./score { Score }

pub table MoveReason | words: Str {
  before_drop        | "The olive hasn't dropped yet."
  before_last_bounce | "That isn't after the olive's previous bounce."
  played_earlier     | "This net also plays an earlier bounce, which has to stay."
  shared             | "Another branch plays this net too."
  out_of_reach       | "The olive is gone by then."
  no_room            | "There's no room for the net there."
  intercepted        | "The olive would hit another net first."
  blocks_arc         | "The net would block an earlier arc."
  too_soon           | "The net would cross this arc sooner, before that tick."
  blocks_branch      | "The net would block another branch's arc."
  missed             | "The olive would only graze the net."
}

// To show why, a refusal may have the net as it would have hung, and the place where it goes wrong.
pub data MoveRefusal { reason: MoveReason, net: Net? = none, clash: Point? = none }

// `target` is the step to which the bounce was to move.
pub spec fn is_justified(
  refusal: MoveRefusal,
  score: Score,
  branch: Int,
  bounce: Int,
  target: Int,
) -> Bool {
  was = score.flights[branch]
  moved = was.bounces[bounce].net
  match refusal.reason {
    :before_drop | :before_last_bounce | :out_of_reach =>
      is_off_the_arc(refusal.reason, was, bounce, target)
    :played_earlier => plays(was.bounces[..bounce], moved)
    :shared => is_shared(score, branch, moved)
    :no_room => refusal.net is some(net) and not net.is_in_grove()
    :blocks_branch => any tried: Score {
      has_refused_net(tried, score, moved, refusal) and any other, flight in score.flights {
        other != branch and tried.flights[other] != flight
      }
    }
    :blocks_arc | :too_soon | :intercepted | :missed => any tried: Score {
      has_refused_net(tried, score, moved, refusal)
        and lands_badly(refusal.reason, was, tried.flights[branch], bounce, target)
    }
  }
}

spec fn has_refused_net(tried: Score, score: Score, moved: Int, refusal: MoveRefusal) -> Bool {
  differs_by_a_slide(score.grove, tried.grove, moved) and refusal.net == tried.grove.nets[moved]
}

// Each of these breaks something that `fit` promises of a move that it allows.
pub spec fn lands_badly(
  reason: MoveReason,
  was: Flight,
  now: Flight,
  bounce: Int,
  target: Int,
) -> Bool {
  opaque

  original = was.bounces[bounce]
  landed = now.bounces.get(bounce)
  match reason {
    :blocks_arc => now.bounces.size < bounce or now.bounces[..bounce] != was.bounces[..bounce]
    :too_soon => (landed is some(it) and it.net == original.net and it.step < target)
      or any step in 0..=min(target, original.step) { now.path.get(step) != was.path.get(step) }
    :intercepted => landed is some(it) and it.net != original.net and it.step <= target
    :missed => landed is none or (landed is some(it) and it.step > target)
    else => false
  }
}

pub spec fn is_off_the_arc(reason: MoveReason, flight: Flight, bounce: Int, step: Int) -> Bool {
  match reason {
    :before_drop => step <= 0
    :before_last_bounce => bounce > 0 and step <= flight.bounces[bounce - 1].step
    :out_of_reach => is_gone_by(flight, bounce, step)
    else => false
  }
}

// Whether the arc that leads to this bounce would end by `step`, if no net were in its way.
pub spec fn is_gone_by(flight: Flight, bounce: Int, step: Int) -> Bool {
  opaque

  if bounce == 0 { return is_gone_within(Olive { at: flight.path[0] }, step) }
  previous = flight.bounces[bounce - 1]
  is_gone_within(previous.olive, step - previous.step - 1)
}

pub spec fn is_gone_within(olive: Olive, steps: Int) -> Bool {
  any taken in 1..=steps {
    any at: Point { falls_to(olive, taken, at) and is_gone(at) }
  }
}

pub spec fn falls_to(olive: Olive, steps: Int, at: Point) -> Bool {
  at.x == olive.at.x + steps * olive.velocity.x
    and 2 * (at.y - olive.at.y) == steps * (2 * olive.velocity.y + gravity * (steps - 1))
}
