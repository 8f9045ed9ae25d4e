// The whole journey of an olive, from its branch to the ground.
//
// A flight depends only on the branch's tip and the nets. It knows nothing of the clock, so a
// branch has one flight, which all of its olives share.
import ./geometry { Point, Segment, pixel }
import ./grove { Grove, ground_at, width }
import ./meter { steps_per_loop }
import ./olive { Olive, gravity }

// After this many bounces, the next net keeps the olive.
pub const most_bounces = 16

// This only bounds the loop. An olive runs out of height or of bounces well before it.
pub const most_steps: Int = 6 * steps_per_loop

// How far past an edge of the grove an olive is followed.
const margin: Int = 60 * pixel

// `net` is a position in the grove's list, and `olive` is the olive as it leaves that net.
pub data Bounce { step: Int, net: Size, force: Int, olive: Olive }

// `path` has the olive's position at each step since it dropped.
pub data Flight { path: List<Point>, bounces: List<Bounce> }

pub fn flights_in(grove: Grove) -> List<Flight> {
  // Each flight starts at its own branch's tip.
  claim result.size == grove.branches.size
  claim every i, branch in grove.branches { result[i].path[0] == branch.tip() }

  // No olive passes through any of the grove's nets, and each bounce names the net that it's on.
  claim every flight in result {
    every step in 1..flight.path.size {
      every net in grove.nets {
        is_clear(flight.path[step - 1], flight.path[step], [net.cord()])
      }
    }
  }

  claim every flight in result {
    every bounce in flight.bounces {
      arrives_at(flight.bounces, bounce, grove.nets[bounce.net].cord())
    }
  }

  cords = grove.nets.map(net => net.cord())
  grove.branches.map(branch => fly(branch.tip(), cords))
}

pub fn fly(tip: Point, cords: [Segment]) -> Flight {
  claim result.path.first() == tip

  // An olive never passes through a net.
  claim every step in 1..result.path.size {
    is_clear(result.path[step - 1], result.path[step], cords)
  }

  // Each bounce is on the path, at its own step.
  claim every bounce in result.bounces {
    bounce.net < cords.size and result.path.get(bounce.step) == bounce.olive.at
  }

  // The bounces are in order, no two share a step, and all come before the end of the path.
  claim every bounce in result.bounces { bounce.step < result.path.size - 1 }
  claim every later in 0..result.bounces.size {
    every earlier in 0..later { result.bounces[earlier].step < result.bounces[later].step }
  }

  // A bounce's net is one that the olive was about to touch, at the speed that it arrived with.
  claim every bounce in result.bounces { arrives_at(result.bounces, bounce, cords[bounce.net]) }

  // At every other step the olive falls freely, so no net turns it without sounding.
  claim every step in 0..result.path.size - 1 {
    (from, to) = (result.path[step], result.path[step + 1])
    has_velocity_at(result.bounces, step, to.x - from.x, to.y - from.y)
      or any bounce in result.bounces { bounce.step == step }
  }

  // An olive that starts on a cord could never get clear of it, so it plays one note and is kept.
  spec starts_on_a_cord = any cord in cords { cord.touches(Segment { from: tip, to: tip }) }
  claim if starts_on_a_cord and not is_gone(tip) { result.bounces.size == 1 }

  // Any other flight goes on until the olive is gone, unless it reaches one of the two limits
  // first.
  claim every at in result.path[..result.path.size - 1] { not is_gone(at) }
  claim is_gone(result.path[result.path.size - 1])
    or starts_on_a_cord
    or result.bounces.size == most_bounces
    or result.path.size > most_steps
  claim result.bounces.size <= most_bounces and result.path.size <= most_steps + 1

  var olive = Olive { at: tip }
  var path: List<Point> = [tip]
  var bounces = List<Bounce>()
  bounces_allowed = if first_touched(olive.stride(), cords) is none { most_bounces } else { 1 }
  for step in 0..most_steps {
    invariant path.size == step + 1 and path[step] == olive.at
    invariant every later in 1..path.size { is_clear(path[later - 1], path[later], cords) }
    invariant every bounce in bounces { bounce.step < step }
    invariant has_velocity_at(bounces, step, olive.velocity.x, olive.velocity.y)
    invariant if bounces_allowed == 1 { bounces.size == min(step, 1) }

    if is_gone(olive.at) { break }
    if first_touched(olive.stride(), cords) is some(net) {
      if bounces.size == bounces_allowed { break }
      force = olive.rebound(cords[net])
      bounces.push(Bounce { step, net, force, olive })
    } else {
      olive.fall()
    }

    path.push(olive.at)
  }

  Flight { path, bounces }
}

pub spec fn is_clear(from: Point, to: Point, cords: [Segment]) -> Bool {
  from == to or every cord in cords { not cord.touches(Segment { from, to }) }
}

spec fn arrives_at(bounces: [Bounce], bounce: Bounce, cord: Segment) -> Bool {
  any arriving: Olive {
    arriving.at == bounce.olive.at
      and has_velocity_at(bounces, bounce.step, arriving.velocity.x, arriving.velocity.y)
      and cord.touches(arriving.stride())
  }
}

// Whether (x, y) is what gravity has made of the olive's velocity since its last bounce or its
// drop.
spec fn has_velocity_at(bounces: [Bounce], step: Int, x: Int, y: Int) -> Bool {
  last = bounces.last() else return x == 0 and y == gravity * step
  if last.step >= step {
    return has_velocity_at(bounces[..bounces.size - 1], step, x, y)
  }

  x == last.olive.velocity.x and y == last.olive.velocity.y + gravity * (step - last.step - 1)
}

pub fn is_gone(at: Point) -> Bool {
  at.y >= ground_at(at.x) or not (-margin <= at.x <= width * pixel + margin)
}

// Of the cords that the stride touches, the one that it reaches first.
fn first_touched(stride: Segment, cords: [Segment]) -> Size? {
  claim (result is none) == every cord in cords { not cord.touches(stride) }
  claim if result is some(index) { index < cords.size and cords[index].touches(stride) }

  var nearest: Size? = none
  var least_gap = 0.0
  for index, cord in cords {
    if not cord.touches(stride) { continue }
    gap = stride.share_before(cord)
    if nearest is none or gap < least_gap {
      nearest = index
      least_gap = gap
    }
  }

  nearest
}
