// Add a branch and Hang a net, for which the page chooses the place.
import ./geometry { Segment, pixel, pixels }
import ./grove { Branch, Grove, Net, TipX, Variety, height, most_nets, width }
import ./meter { nearest_tick, steps_per_tick }
import ./planting { has_room, is_struck_squarely, with_bounce }
import ./score { Score }
import ./tuning { Pitch }

const branch_places: List<TipX> = [140, 340, 540, 740, 940]
const new_pitch: Pitch = 8

// Adds a kind of olive that the grove lacks, as far as it can from the other branches.
pub fn with_new_branch(grove: Grove) -> Grove? {
  claim if result is some(changed) { changed.is_valid() }

  variety =
    try Variety.all.first_where(kind => grove.branches.all(branch => branch.variety != kind))
  x = try branch_places.max_by(
    place => grove.branches.map(branch => (branch.x - place).abs()).min() else 0
  )
  var edited = grove
  edited.branches.push(Branch { x, y: 90, variety })
  if edited.is_valid() { edited } else { none }
}

// Hangs a net that gives a branch one more note, or failing that, a spare one for the player to
// move.
pub fn with_net_under(score: Score, branch: Size) -> Grove? {
  claim if score.grove.is_valid() { (result is none) == (score.grove.nets.size == most_nets) }
  claim if result is some(changed) { changed.is_valid() and adds_a_net(score.grove, changed) }

  var edited = score.grove
  edited.nets.push(net_on_last_arc(score, branch) else spare_net(score, branch))
  if edited.is_valid() { edited } else { none }
}

// It's struck on a tick, and is tilted toward the grove's middle if it can be.
fn net_on_last_arc(score: Score, branch: Size) -> Net? {
  claim if result is some(net) { net.is_in_grove() }

  flight = score.flights[branch]
  last_tick = nearest_tick(flight.bounces.last()?.step else 0)
  for gap in reverse 2..=6 {
    step = (last_tick + gap) * steps_per_tick
    if step + 1 >= flight.path.size { continue }
    stride = Segment { from: flight.path[step], to: flight.path[step + 1] }
    inward = if stride.from.x < width * pixel / 2 { 1 } else { -1 }
    for tilt in [15, -5, -40] {
      net = Net { middle: stride.middle(), pitch: new_pitch, tilt: tilt * inward }
      if not is_struck_squarely(net, stride.span()) { continue }
      grown = with_bounce(score, net, branch, flight.bounces.size, step) else continue
      adds_one_note = grown.flights[branch].bounces.size == flight.bounces.size + 1
      if adds_one_note and net.is_in_grove() { return net }
    }
  }

  none
}

// It's near the branch, and out of the way of the olives and the other nets if it can be.
fn spare_net(score: Score, branch: Size) -> Net {
  claim result.is_in_grove()

  var candidates = List<Net>()
  for x in 90..width by 150 {
    for y in 140..height by 80 {
      candidates.push(Net { middle: pixels(x, y), pitch: new_pitch, tilt: 0 })
    }
  }

  candidates.retain(net => net.is_in_grove())
  tip = score.grove.branches[branch].tip()
  candidates.min_by(
    net => (
      is_in_the_way(net, score),
      not has_room(net, score.grove.nets),
      net.middle.minus(tip).length(),
    )
  ) else panic("the sky is big enough for a net")
}

fn is_in_the_way(net: Net, score: Score) -> Bool {
  cord = net.cord()
  for flight in score.flights {
    for step in 1..flight.path.size {
      if cord.touches(Segment { from: flight.path[step - 1], to: flight.path[step] }) {
        return true
      }
    }
  }

  false
}

spec fn adds_a_net(before: Grove, after: Grove) -> Bool {
  (after.branches, after.hour, after.tempo) == (before.branches, before.hour, before.tempo)
    and after.nets.size == before.nets.size + 1
    and after.nets[..before.nets.size] == before.nets
}
