// Edits for which the page chooses the details.
import ./fit { fit }
import ./flight { Bounce }
import ./grove { Branch, Grove, Net, TipX, Variety, height, most_nets, width }
import ./geometry { Segment, pixel, pixels }
import ./meter { nearest_tick, steps_per_tick }
import ./planting { has_room, is_struck_squarely, with_bounce }
import ./score { Score }
import ./tuning { Pitch }

const branch_places: List<TipX> = [140, 340, 540, 740, 940]
const new_pitch: Pitch = 8

// Adds a kind of olive that the grove lacks, as far as it can from the other branches.
pub fn with_new_branch(grove: Grove) -> Grove? {
  claim if result is some(changed) { changed.is_valid() }

  variety =
    try Variety.all.first_where(kind => grove.branches.all(branch => branch.variety != kind))
  x = try branch_places.max_by(
    place => grove.branches.map(branch => (branch.x - place).abs()).min() else 0
  )
  var edited = grove
  edited.branches.push(Branch { x, y: 90, variety })
  if edited.is_valid() { edited } else { none }
}

// Hangs a net that gives a branch one more note, or failing that, a spare one for the player to
// move.
pub fn with_net_under(score: Score, branch: Size) -> Grove? {
  claim if score.grove.is_valid() { (result is none) == (score.grove.nets.size == most_nets) }
  claim if result is some(changed) { changed.is_valid() and adds_a_net(score.grove, changed) }

  var edited = score.grove
  edited.nets.push(net_on_last_arc(score, branch) else spare_net(score, branch))
  if edited.is_valid() { edited } else { none }
}

// It's struck on a tick, and is tilted toward the grove's middle if it can be.
fn net_on_last_arc(score: Score, branch: Size) -> Net? {
  claim if result is some(net) { net.is_in_grove() }

  flight = score.flights[branch]
  last_tick = nearest_tick(flight.bounces.last()?.step else 0)
  for gap in reverse 2..=6 {
    step = (last_tick + gap) * steps_per_tick
    if step + 1 >= flight.path.size { continue }
    stride = Segment { from: flight.path[step], to: flight.path[step + 1] }
    inward = if stride.from.x < width * pixel / 2 { 1 } else { -1 }
    for tilt in [15, -5, -40] {
      net = Net { middle: stride.middle(), pitch: new_pitch, tilt: tilt * inward }
      if not is_struck_squarely(net, stride.span()) { continue }
      grown = with_bounce(score, net, branch, flight.bounces.size, step) else continue
      adds_one_note = grown.flights[branch].bounces.size == flight.bounces.size + 1
      if adds_one_note and net.is_in_grove() { return net }
    }
  }

  none
}

// It's near the branch, and out of the way of the olives and the other nets if it can be.
fn spare_net(score: Score, branch: Size) -> Net {
  claim result.is_in_grove()

  var candidates = List<Net>()
  for x in 90..width by 150 {
    for y in 140..height by 80 {
      candidates.push(Net { middle: pixels(x, y), pitch: new_pitch, tilt: 0 })
    }
  }

  candidates.retain(net => net.is_in_grove())
  tip = score.grove.branches[branch].tip()
  candidates.min_by(
    net => (
      is_in_the_way(net, score),
      not has_room(net, score.grove.nets),
      net.middle.minus(tip).length(),
    )
  ) else panic("the sky is big enough for a net")
}

fn is_in_the_way(net: Net, score: Score) -> Bool {
  cord = net.cord()
  for flight in score.flights {
    for step in 1..flight.path.size {
      if cord.touches(Segment { from: flight.path[step - 1], to: flight.path[step] }) {
        return true
      }
    }
  }

  false
}

// Fits each of a branch's stray bounces to a tick beside it. Going in order works because a fit
// leaves earlier bounces alone.
pub fn snapped(score: Score, branch: Size) -> Score {
  require branch < score.flights.size
  spec settled = first_stray(score.flights[branch].bounces)

  // Like a single fit, it leaves alone all that comes earlier, and only slides nets.
  claim keeps_other_branches(score, result, branch)
  claim keeps_first_bounces(score, result, branch, settled)
  claim differs_by_slides(score.grove, result.grove)

  // It doesn't just give up. The first stray bounce ends on a tick, if one beside it is open.
  claim if can_snap(score, branch, settled) { is_snapped(score, result, branch, settled) }

  var tidy = score, bounce = 0
  while bounce < tidy.flights[branch].bounces.size {
    invariant differs_by_slides(score.grove, tidy.grove)
    invariant if bounce <= settled { identical(tidy, score) }
    invariant if bounce > settled and can_snap(score, branch, settled) {
      is_snapped(score, tidy, branch, settled)
    }

    // No bounce before the first stray one is ever fitted, and each fit keeps those before its own.
    invariant keeps_first_bounces(score, tidy, branch, settled)

    if snap_bounce(tidy, branch, bounce) is some(fitted) { tidy = fitted }
    bounce += 1
  }

  tidy
}

fn snap_bounce(score: Score, branch: Size, bounce: Size) -> Score? {
  require branch < score.flights.size and bounce < score.flights[branch].bounces.size
  spec is_stray = score.flights[branch].bounces[bounce].step % steps_per_tick != 0
  claim if is_stray and can_snap(score, branch, bounce) { result is not none }
  claim if result is some(fitted) {
    is_stray
      and differs_by_slides(score.grove, fitted.grove)
      and is_snapped(score, fitted, branch, bounce)
      and keeps_other_branches(score, fitted, branch)
      and keeps_first_bounces(score, fitted, branch, bounce)
  }

  step = score.flights[branch].bounces[bounce].step
  nearer = nearest_tick(step)
  if step == nearer * steps_per_tick { return none }

  farther = if step > nearer * steps_per_tick { nearer + 1 } else { nearer - 1 }
  for tried, tick in [nearer, farther] {
    invariant if tried > 0 { not (fit(score, branch, bounce, nearer) succeeds) }
    invariant if tried > 1 { not (fit(score, branch, bounce, farther) succeeds) }

    fitted = fit(score, branch, bounce, tick) catch _ { continue }
    return fitted
  }

  none
}

pub fn stray_count(score: Score, branch: Size) -> Int {
  score.flights[branch].bounces.count(bounce => bounce.step % steps_per_tick != 0)
}

spec fn adds_a_net(before: Grove, after: Grove) -> Bool {
  (after.branches, after.hour, after.tempo) == (before.branches, before.hour, before.tempo)
    and after.nets.size == before.nets.size + 1
    and after.nets[..before.nets.size] == before.nets
}

spec fn first_stray(bounces: [Bounce]) -> Int {
  bounces.find_where(bounce => bounce.step % steps_per_tick != 0) else bounces.size
}

// The other branches have the same flights, and the nets that they play haven't moved.
spec fn keeps_other_branches(before: Score, after: Score, branch: Int) -> Bool {
  every other, flight in before.flights {
    if other != branch {
      after.flights[other] == flight
        and every bounce in flight.bounces { keeps_net(before, after, bounce.net) }
    }
  }
}

// The branch's first bounces are the same, and so are their nets and the arcs that lead to them.
spec fn keeps_first_bounces(before: Score, after: Score, branch: Int, count: Int) -> Bool {
  (was, now) = (before.flights[branch], after.flights[branch])
  every i in 0..count {
    bounce = was.bounces[i]
    now.bounces.get(i) == bounce
      and keeps_net(before, after, bounce.net)
      and every step in 0..=bounce.step { now.path.get(step) == was.path.get(step) }
  }
}

spec fn keeps_net(before: Score, after: Score, net: Int) -> Bool {
  after.grove.nets.get(net) == before.grove.nets.get(net)
}

// Nothing is edited but the places of nets, which stay in the grove.
spec fn differs_by_slides(before: Grove, after: Grove) -> Bool {
  (after.branches, after.hour, after.tempo) == (before.branches, before.hour, before.tempo)
    and after.nets.size == before.nets.size
    and every i, was in before.nets {
      now = after.nets[i]
      now.pitch == was.pitch and now.tilt == was.tilt and (now == was or now.is_in_grove())
    }
}

spec fn can_snap(score: Score, branch: Size, bounce: Size) -> Bool {
  score.flights[branch].bounces.get(bounce) is some(stray) and any tick: Int {
    (tick * steps_per_tick - stray.step).abs() < steps_per_tick
      and fit(score, branch, bounce, tick) succeeds
  }
}

spec fn is_snapped(before: Score, after: Score, branch: Int, bounce: Int) -> Bool {
  was = before.flights[branch].bounces[bounce]
  now = after.flights[branch].bounces.get(bounce) else return false
  now.net == was.net
    and now.step % steps_per_tick == 0
    and (now.step - was.step).abs() < steps_per_tick
}
