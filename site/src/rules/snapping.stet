// Snap to ticks, which makes a plain move of each note that falls between two.
import ./fit { fit }
import ./flight { Bounce }
import ./grove { Grove }
import ./meter { nearest_tick, steps_per_tick }
import ./score { Score }

// Fits each of a branch's stray bounces to a tick beside it. Going in order works because a fit
// leaves earlier bounces alone.
pub fn snapped(score: Score, branch: Size) -> Score {
  require branch < score.flights.size
  spec settled = first_stray(score.flights[branch].bounces)

  // Like a single fit, it leaves alone all that comes earlier, and only slides nets.
  claim keeps_other_branches(score, result, branch)
  claim keeps_first_bounces(score, result, branch, settled)
  claim differs_by_slides(score.grove, result.grove)

  // It doesn't just give up. The first stray bounce ends on a tick, if one beside it is open.
  claim if can_snap(score, branch, settled) { is_snapped(score, result, branch, settled) }

  var tidy = score, bounce = 0
  while bounce < tidy.flights[branch].bounces.size {
    invariant differs_by_slides(score.grove, tidy.grove)
    invariant if bounce <= settled { identical(tidy, score) }
    invariant if bounce > settled and can_snap(score, branch, settled) {
      is_snapped(score, tidy, branch, settled)
    }

    // No bounce before the first stray one is ever fitted, and each fit keeps those before its own.
    invariant keeps_first_bounces(score, tidy, branch, settled)

    if snap_bounce(tidy, branch, bounce) is some(fitted) { tidy = fitted }
    bounce += 1
  }

  tidy
}

fn snap_bounce(score: Score, branch: Size, bounce: Size) -> Score? {
  require branch < score.flights.size and bounce < score.flights[branch].bounces.size
  spec is_stray = score.flights[branch].bounces[bounce].step % steps_per_tick != 0
  claim if is_stray and can_snap(score, branch, bounce) { result is not none }
  claim if result is some(fitted) {
    is_stray
      and differs_by_slides(score.grove, fitted.grove)
      and is_snapped(score, fitted, branch, bounce)
      and keeps_other_branches(score, fitted, branch)
      and keeps_first_bounces(score, fitted, branch, bounce)
  }

  step = score.flights[branch].bounces[bounce].step
  nearer = nearest_tick(step)
  if step == nearer * steps_per_tick { return none }

  farther = if step > nearer * steps_per_tick { nearer + 1 } else { nearer - 1 }
  for tried, tick in [nearer, farther] {
    invariant if tried > 0 { not (fit(score, branch, bounce, nearer) succeeds) }
    invariant if tried > 1 { not (fit(score, branch, bounce, farther) succeeds) }

    fitted = fit(score, branch, bounce, tick) catch _ { continue }
    return fitted
  }

  none
}

pub fn stray_count(score: Score, branch: Size) -> Int {
  score.flights[branch].bounces.count(bounce => bounce.step % steps_per_tick != 0)
}

spec fn first_stray(bounces: [Bounce]) -> Int {
  bounces.find_where(bounce => bounce.step % steps_per_tick != 0) else bounces.size
}

// The other branches have the same flights, and the nets that they play haven't moved.
spec fn keeps_other_branches(before: Score, after: Score, branch: Int) -> Bool {
  every other, flight in before.flights {
    if other != branch {
      after.flights[other] == flight
        and every bounce in flight.bounces { keeps_net(before, after, bounce.net) }
    }
  }
}

// The branch's first bounces are the same, and so are their nets and the arcs that lead to them.
spec fn keeps_first_bounces(before: Score, after: Score, branch: Int, count: Int) -> Bool {
  (was, now) = (before.flights[branch], after.flights[branch])
  every i in 0..count {
    bounce = was.bounces[i]
    now.bounces.get(i) == bounce
      and keeps_net(before, after, bounce.net)
      and every step in 0..=bounce.step { now.path.get(step) == was.path.get(step) }
  }
}

spec fn keeps_net(before: Score, after: Score, net: Int) -> Bool {
  after.grove.nets.get(net) == before.grove.nets.get(net)
}

// Nothing is edited but the places of nets, which stay in the grove.
spec fn differs_by_slides(before: Grove, after: Grove) -> Bool {
  (after.branches, after.hour, after.tempo) == (before.branches, before.hour, before.tempo)
    and after.nets.size == before.nets.size
    and every i, was in before.nets {
      now = after.nets[i]
      now.pitch == was.pitch and now.tilt == was.tilt and (now == was or now.is_in_grove())
    }
}

spec fn can_snap(score: Score, branch: Size, bounce: Size) -> Bool {
  score.flights[branch].bounces.get(bounce) is some(stray) and any tick: Int {
    (tick * steps_per_tick - stray.step).abs() < steps_per_tick
      and fit(score, branch, bounce, tick) succeeds
  }
}

spec fn is_snapped(before: Score, after: Score, branch: Int, bounce: Int) -> Bool {
  was = before.flights[branch].bounces[bounce]
  now = after.flights[branch].bounces.get(bounce) else return false
  now.net == was.net
    and now.step % steps_per_tick == 0
    and (now.step - was.step).abs() < steps_per_tick
}
