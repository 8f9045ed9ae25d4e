// Fitting a net: sliding it along an olive's arc until the bounce lands on a chosen tick.
//
// `slide` works out where the net should go. `fit` then flies every olive again, and gives the new
// score only if that keeps the rules. A slip in `slide` can refuse a move, but can't spoil one.
import ./flight { Flight, is_clear, is_gone, most_steps }
import ./geometry { pixel }
import ./grove { Net }
import ./meter { steps_per_tick }
import ./move_refusal {
  MoveRefusal, falls_to, is_gone_by, is_gone_within, is_justified, is_off_the_arc, lands_badly,
}
import ./olive { Olive }
import ./promises { differs_by_a_slide, is_shared, plays }
import ./score { Score }
import ./tuning { length_of }

// Moves a branch's bounce to `tick`, which counts from the olive's drop.
pub fn fit(score: Score, branch: Size, bounce: Size, tick: Int) -> Score fails MoveRefusal {
  require branch < score.flights.size and bounce < score.flights[branch].bounces.size
  spec was = score.flights[branch]
  spec moved = was.bounces[bounce].net
  spec target = tick * steps_per_tick

  // The bounce lands on the tick that was asked for, and on the same net as before.
  claim if succeeds {
    now = result.flights[branch].bounces[bounce]
    now.step == target and now.net == moved
  }

  // Earlier bounces are left alone.
  claim if succeeds {
    result.flights[branch].bounces[..bounce] == was.bounces[..bounce]
  }

  // No earlier arc is blocked: the olive flies as it did until the old bounce or the new one.
  claim if succeeds {
    every step in 0..=min(target, was.bounces[bounce].step) {
      result.flights[branch].path[step] == was.path[step]
    }
  }

  // Put another way, the net never hangs across the way that the olive came.
  claim if succeeds {
    every step in 1..=min(target, was.bounces[bounce].step) {
      is_clear(was.path[step - 1], was.path[step], [result.grove.nets[moved].cord()])
    }
  }

  // In a loop, all that the other branches do has come earlier, so none of it changes.
  claim if succeeds {
    every other in 0..score.flights.size {
      other == branch or result.flights[other] == score.flights[other]
    }
  }

  // The net isn't pulled from under an earlier bounce, or from under another branch's.
  claim if succeeds {
    not plays(was.bounces[..bounce], moved) and not is_shared(score, branch, moved)
  }

  // Nothing is edited but the place of that one net, which stays in the grove.
  claim if succeeds { differs_by_a_slide(score.grove, result.grove, moved) }

  // The olive is still in the air by then.
  claim if succeeds {
    0 < target < most_steps and not is_gone_by(was, bounce, target)
  }

  // A move is refused only for a reason that's true. fairness.tests checks where the net is tried.
  claim if fails refusal { is_justified(refusal, score, branch, bounce, target) }

  index = score.flights[branch].bounces[bounce].net
  step = tick * steps_per_tick
  check_net_is_free(score, branch, bounce)
  net = slide(score.grove.nets[index], score.flights[branch], bounce, step)
  if not net.is_in_grove() { fail MoveRefusal { reason: :no_room, net } }

  var edited = score.grove
  edited.nets[index] = net
  fitted = Score(edited)
  prove differs_by_a_slide(score.grove, fitted.grove, moved)
  check_landing(score.flights[branch], fitted.flights[branch], bounce, step, net)
  check_other_branches(score.flights, fitted.flights, branch, net)
  fitted
}

// The ticks to which a bounce can be moved.
pub fn open_ticks(score: Score, branch: Size, bounce: Size) -> List<Int> {
  require branch < score.flights.size and bounce < score.flights[branch].bounces.size
  claim every tick in result { fit(score, branch, bounce, tick) succeeds }
  claim every tick: Int {
    if fit(score, branch, bounce, tick) succeeds { result.has(tick) }
  }

  var ticks = List<Int>()
  for tick in 1..most_steps / steps_per_tick {
    _ = fit(score, branch, bounce, tick) catch refusal {
      // These rule out all the later ticks too.
      if refusal.reason is :out_of_reach | :played_earlier | :shared { break }
      continue
    }

    ticks.push(tick)
  }

  ticks
}

fn check_net_is_free(score: Score, branch: Size, bounce: Size) {
  require branch < score.flights.size and bounce < score.flights[branch].bounces.size
  spec moved = score.flights[branch].bounces[bounce].net
  spec is_replayed = plays(score.flights[branch].bounces[..bounce], moved)
  claim if succeeds { not is_replayed and not is_shared(score, branch, moved) }
  claim if fails refusal {
    (refusal.reason == :played_earlier and is_replayed)
      or (refusal.reason == :shared and is_shared(score, branch, moved))
  }

  net = score.flights[branch].bounces[bounce].net
  if score.flights[branch].bounces[..bounce].any(earlier => earlier.net == net) {
    fail MoveRefusal { reason: :played_earlier }
  }

  if score.flights.count(flight => flight.bounces.any(other => other.net == net)) > 1 {
    fail MoveRefusal { reason: :shared }
  }
}

// Carries the net to where the olive will be at `step`, so that it strikes the same part of it.
fn slide(net: Net, flight: Flight, bounce: Size, step: Int) -> Net {
  claim if succeeds { result.pitch == net.pitch and result.tilt == net.tilt }

  landing = follow_arc(flight, bounce, step).stride().middle()
  direction = net.cord().span()

  // A strike on the very end is brought in a little, so that rounding can't make it a miss.
  reach = (length_of(net.pitch) / 2 - 2) * pixel
  offset = flight.bounces[bounce].olive.at.minus(net.middle).along(direction).clamp(-reach, reach)
  Net { ..net, middle: landing.minus(direction.with_length(offset)) }
}

// The olive at `step`, if nothing stopped it on the arc that leads to this bounce.
pub fn follow_arc(flight: Flight, bounce: Size, step: Int) -> Olive fails MoveRefusal {
  claim if fails refusal { is_off_the_arc(refusal.reason, flight, bounce, step) }

  claim if succeeds { step > 0 and not is_gone_by(flight, bounce, step) }

  if step <= 0 { fail MoveRefusal { reason: :before_drop } }
  previous = flight.bounces[..bounce].last()
  start = previous.map(it => it.step + 1) else 0
  if step < start { fail MoveRefusal { reason: :before_last_bounce } }

  var olive = previous?.olive else Olive { at: flight.path[0] }
  spec launched = olive
  for reached in start..step {
    invariant falls_to(launched, reached - start, olive.at)
    invariant not is_gone_within(launched, reached - start)

    olive.fall()
    prove falls_to(launched, reached - start + 1, olive.at)
    prove if is_gone(olive.at) { is_gone_within(launched, step - start) }
    if is_gone(olive.at) { fail MoveRefusal { reason: :out_of_reach } }
  }

  olive
}

fn check_landing(was: Flight, now: Flight, bounce: Size, step: Int, net: Net) {
  require bounce < was.bounces.size
  proved require was.bounces[bounce].step < was.path.size
  claim if fails refusal {
    refusal.net == net and lands_badly(refusal.reason, was, now, bounce, step)
  }

  claim if succeeds {
    landed = now.bounces[bounce]
    landed.step == step and landed.net == was.bounces[bounce].net
  }

  claim if succeeds { now.bounces[..bounce] == was.bounces[..bounce] }
  claim if succeeds {
    every i in 0..=min(step, was.bounces[bounce].step) { now.path[i] == was.path[i] }
  }

  original = was.bounces[bounce]
  shared = steps_in_common(was, now)
  clash = now.path.get(shared)
  if now.bounces.size < bounce or now.bounces[..bounce] != was.bounces[..bounce] {
    fail MoveRefusal { reason: :blocks_arc, net, clash }
  }

  if shared <= min(step, original.step) { fail MoveRefusal { reason: :too_soon, net, clash } }

  landed = now.bounces.get(bounce) else fail MoveRefusal { reason: :missed, net }
  if landed.step > step { fail MoveRefusal { reason: :missed, net } }
  if landed.net != original.net {
    fail MoveRefusal { reason: :intercepted, net, clash: landed.olive.at }
  }

  if landed.step < step {
    fail MoveRefusal { reason: :too_soon, net, clash: landed.olive.at }
  }
}

fn check_other_branches(before: [Flight], after: [Flight], branch: Size, net: Net) {
  require before.size == after.size
  claim if fails refusal {
    refusal.reason == :blocks_branch
      and refusal.net == net
      and any i, was in before { i != branch and after[i] != was }
  }

  claim if succeeds {
    every i in 0..before.size { i == branch or after[i] == before[i] }
  }

  for i, was in before {
    if i != branch and after[i] != was {
      fail MoveRefusal {
        reason: :blocks_branch,
        net,
        clash: was.path.get(steps_in_common(was, after[i])),
      }
    }
  }
}

fn steps_in_common(one: Flight, other: Flight) -> Size {
  claim result <= min(one.path.size, other.path.size)
  claim every step in 0..result { one.path[step] == other.path[step] }

  shortest = min(one.path.size, other.path.size)
  for step in 0..shortest {
    if one.path[step] != other.path[step] { return step }
  }

  shortest
}
