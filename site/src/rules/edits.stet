// Edits for which the page chooses the details.
import ./fit { fit }
import ./grove { Branch, Grove, Net, TipX, Variety, most_nets, width }
import ./geometry { Segment, pixel }
import ./meter { nearest_tick, steps_per_tick }
import ./planting { is_struck_squarely, with_bounce }
import ./score { Score }

const branch_places: List<TipX> = [140, 340, 540, 740, 940]

// Adds a kind of olive that the grove lacks, as far as it can from the other branches.
pub fn with_new_branch(grove: Grove) -> Grove? {
  claim if result is some(changed) { changed.is_valid() }

  variety =
    try Variety.all.first_where(kind => grove.branches.all(branch => branch.variety != kind))
  x = try branch_places.max_by(
    place => grove.branches.map(branch => (branch.x - place).abs()).min() else 0
  )
  var edited = grove
  edited.branches.push(Branch { x, y: 90, variety })
  if edited.is_valid() { edited } else { none }
}

// Hangs a net on a tick of a branch's last arc, tilted toward the grove's middle if it can be.
pub fn with_net_under(score: Score, branch: Size) -> Grove? {
  claim if result is some(changed) { changed.is_valid() }

  flight = score.flights[branch]
  last_tick = nearest_tick(flight.bounces.last()?.step else 0)
  for gap in reverse 2..=6 {
    step = (last_tick + gap) * steps_per_tick
    if step + 1 >= flight.path.size { continue }
    stride = Segment { from: flight.path[step], to: flight.path[step + 1] }
    inward = if stride.from.x < width * pixel / 2 { 1 } else { -1 }
    for tilt in [15, -5, -40] {
      net = Net { middle: stride.middle(), pitch: 8, tilt: tilt * inward }
      if not is_struck_squarely(net, stride.span()) { continue }
      grown = with_bounce(score, net, branch, flight.bounces.size, step) else continue
      adds_one_note = grown.flights[branch].bounces.size == flight.bounces.size + 1
      if adds_one_note and grown.grove.is_valid() { return grown.grove }
    }
  }

  none
}

// Fits each of a branch's stray bounces to a tick beside it. Going in order works because a fit
// leaves earlier bounces alone.
pub fn snapped(score: Score, branch: Size) -> Score {
  var tidy = score, bounce = 0
  while bounce < tidy.flights[branch].bounces.size {
    if snap_bounce(tidy, branch, bounce) is some(fitted) { tidy = fitted }
    bounce += 1
  }

  tidy
}

fn snap_bounce(score: Score, branch: Size, bounce: Size) -> Score? {
  step = score.flights[branch].bounces[bounce].step
  nearer = nearest_tick(step)
  if step == nearer * steps_per_tick { return none }

  farther = if step > nearer * steps_per_tick { nearer + 1 } else { nearer - 1 }
  for tick in [nearer, farther] {
    fitted = fit(score, branch, bounce, tick) catch _ { continue }
    return fitted
  }

  none
}

pub fn stray_count(score: Score, branch: Size) -> Int {
  score.flights[branch].bounces.count(bounce => bounce.step % steps_per_tick != 0)
}
