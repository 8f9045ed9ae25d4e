// Snap to ticks, which fits each hollow note. A note is hollow if it falls between two ticks.
import ./fit { fit }
import ./flight { Bounce }
import ./meter { nearest_tick, steps_per_tick }
import ./promises { differs_by_slides, keeps_net_numbers, keeps_the_rest }
import ./score { Score }

// Fits each of a branch's hollow bounces to a tick beside it. Going in order works because a fit
// leaves earlier bounces alone.
pub fn snapped(score: Score, branch: Size) -> Score {
  require branch < score.flights.size
  spec settled = first_hollow(score.flights[branch].bounces)

  // Like a single fit, it leaves alone all that comes earlier, and only slides nets.
  claim keeps_the_rest(score, result, branch, settled, last_step(score, branch, settled))
  claim keeps_net_numbers(score, result, branch, settled)
  claim differs_by_slides(score.grove, result.grove)

  // It doesn't just give up. The first hollow bounce ends on a tick, if one beside it is open.
  claim if can_snap(score, branch, settled) { is_snapped(score, result, branch, settled) }

  var tidy = score, bounce = 0
  while bounce < tidy.flights[branch].bounces.size {
    invariant differs_by_slides(score.grove, tidy.grove)
    invariant if bounce <= settled { identical(tidy, score) }
    invariant if bounce > settled and can_snap(score, branch, settled) {
      is_snapped(score, tidy, branch, settled)
    }

    // No bounce before the first hollow one is fitted, and each fit keeps those before its own.
    invariant keeps_the_rest(score, tidy, branch, settled, last_step(score, branch, settled))
    invariant keeps_net_numbers(score, tidy, branch, settled)

    if snap_bounce(tidy, branch, bounce) is some(fitted) {
      // This fit keeps at least as much of the path as the claim needs.
      prove last_step(score, branch, settled) <= last_step(tidy, branch, bounce)
      tidy = fitted
    }

    bounce += 1
  }

  tidy
}

fn snap_bounce(score: Score, branch: Size, bounce: Size) -> Score? {
  require branch < score.flights.size and bounce < score.flights[branch].bounces.size
  spec is_hollow = score.flights[branch].bounces[bounce].step % steps_per_tick != 0
  claim if is_hollow and can_snap(score, branch, bounce) { result is not none }
  claim if result is some(fitted) {
    is_hollow
      and differs_by_slides(score.grove, fitted.grove)
      and is_snapped(score, fitted, branch, bounce)
      and keeps_the_rest(score, fitted, branch, bounce, last_step(score, branch, bounce))
      and keeps_net_numbers(score, fitted, branch, bounce)
  }

  step = score.flights[branch].bounces[bounce].step
  nearer = nearest_tick(step)
  if step == nearer * steps_per_tick { return none }

  farther = if step > nearer * steps_per_tick { nearer + 1 } else { nearer - 1 }
  for tried, tick in [nearer, farther] {
    invariant if tried > 0 { not (fit(score, branch, bounce, nearer) succeeds) }
    invariant if tried > 1 { not (fit(score, branch, bounce, farther) succeeds) }

    fitted = fit(score, branch, bounce, tick) catch _ { continue }
    return fitted
  }

  none
}

pub fn hollow_count(score: Score, branch: Size) -> Int {
  score.flights[branch].bounces.count(bounce => bounce.step % steps_per_tick != 0)
}

spec fn first_hollow(bounces: [Bounce]) -> Int {
  bounces.find_where(bounce => bounce.step % steps_per_tick != 0) else bounces.size
}

// The step of the last of the branch's first `count` bounces, or else of its drop.
spec fn last_step(score: Score, branch: Int, count: Int) -> Int {
  if count == 0 { 0 } else { score.flights[branch].bounces[count - 1].step }
}

spec fn can_snap(score: Score, branch: Size, bounce: Size) -> Bool {
  score.flights[branch].bounces.get(bounce) is some(hollow) and any tick: Int {
    (tick * steps_per_tick - hollow.step).abs() < steps_per_tick
      and fit(score, branch, bounce, tick) succeeds
  }
}

spec fn is_snapped(before: Score, after: Score, branch: Int, bounce: Int) -> Bool {
  was = before.flights[branch].bounces[bounce]
  now = after.flights[branch].bounces.get(bounce) else return false
  now.net == was.net
    and now.step % steps_per_tick == 0
    and (now.step - was.step).abs() < steps_per_tick
}
