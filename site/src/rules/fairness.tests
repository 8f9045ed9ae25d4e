// `fit`'s claims don't say where it tries the net, and a net that's hung badly is rightly refused.
// So these tests decide from the geometry alone which moves are fair, without flying anything
// again.
import ./fit { fit }
import ./flight { Flight, is_gone }
import ./geometry { Point, Segment }
import ./grove { Net }
import ./olive { Olive }
import ./samples { Placement, tangled_grove }
import ./score { Score }
import ./tunes { presets }

// The way that the olive is about to go at each step, if it has only its first few bounces.
fn strides(flight: Flight, bounces: Size) -> List<Segment> {
  var olive = Olive { at: flight.path[0] }, taken = List<Segment>()
  while not is_gone(olive.at) {
    step = taken.size
    taken.push(olive.stride())
    match flight.bounces[..bounces].first_where(bounce => bounce.step == step) {
      some(bounce) => olive = bounce.olive
      none => olive.fall()
    }
  }

  taken
}

fn strides_of_others(score: Score, branch: Size) -> List<Segment> {
  var taken = List<Segment>()
  for other, flight in score.flights {
    if other != branch { taken.append(strides(flight, flight.bounces.size)) }
  }

  taken
}

fn is_in_the_way(net: Net, way: [Segment]) -> Bool {
  cord = net.cord()
  way.any(stride => cord.touches(stride))
}

// How far a vector goes along the net and across it, in pixels.
fn measured_by(net: Net, vector: Point) -> (F64, F64) {
  angle = F64(net.tilt).to_radians()
  (x, y) = (F64(vector.x) / 100.0, F64(vector.y) / 100.0)
  (x * angle.cos() + y * angle.sin(), y * angle.cos() - x * angle.sin())
}

// Expects that each fair move of this bounce is allowed, and returns how many there are.
fn check_fair_moves(score: Score, branch: Size, bounce: Size) -> Int {
  flight = score.flights[branch]
  original = flight.bounces[bounce]
  var other_nets = score.grove.nets
  net = other_nets.remove(original.net)
  way = strides(flight, bounce)
  arc_start = if bounce == 0 { 1 } else { flight.bounces[bounce - 1].step + 1 }
  earlier = way[..arc_start] + strides_of_others(score, branch)
  if is_in_the_way(net, earlier) { return 0 }

  // The olive should strike the same part of the net as before, but two pixels or more from an end.
  reach = F64(net.cord().span().length()) / 200.0 - 2.0
  part = measured_by(net, original.olive.at.minus(net.middle)).0.clamp(-reach, reach)

  var fair_moves = 0
  for step in arc_start.ceil_div(16) * 16..way.size by 16 {
    (slid, is_allowed) = try_move(score, branch, bounce, step / 16)
    (along, across) = measured_by(slid, way[step].middle().minus(slid.middle))
    expect along.is_near(part, 0.05) and across.is_near(0.0, 0.05)

    is_fair = slid.is_in_grove()
      and not is_in_the_way(slid, earlier)
      and not is_in_the_way(slid, way[arc_start..step])
      and not other_nets.any(other => is_in_the_way(other, way[arc_start..step + 1]))
      and measured_by(slid, way[step].span()).1.abs() >= 0.1
    if is_fair {
      expect is_allowed
      fair_moves += 1
    }
  }

  fair_moves
}

fn try_move(score: Score, branch: Size, bounce: Size, tick: Int) -> (Net, Bool) {
  fitted = fit(score, branch, bounce, tick) catch refusal {
    return (refusal.net else panic("the net wasn't even tried"), false)
  }

  (fitted.grove.nets[score.flights[branch].bounces[bounce].net], true)
}

test "every fair move is allowed, in any grove" (placements: [Placement; 6]) {
  score = Score(tangled_grove(placements))
  for branch, flight in score.flights {
    for bounce in 0..flight.bounces.size { _ = check_fair_moves(score, branch, bounce) }
  }
}

test "fair moves are allowed when an upright net passes through a tip" {
  score = Score(tangled_grove([
    Placement { branch: 1, step: 0, pitch: 0, tilt: -90 },
    Placement { branch: 1, step: 0, pitch: 0, tilt: -2 },
  ]))
  expect not score.flights[1].bounces.is_empty()
  for bounce in 0..score.flights[1].bounces.size { _ = check_fair_moves(score, 1, bounce) }
}

test "every note of the page's own tunes has a fair move, besides staying where it is" {
  score = Score(presets[each(0..presets.size)].1)
  for branch, flight in score.flights {
    for bounce in 0..flight.bounces.size { expect check_fair_moves(score, branch, bounce) > 1 }
  }
}
