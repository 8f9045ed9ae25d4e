// Groves for the other tests to use.
import ./flight { flights_in }
import ./geometry { pixels }
import ./grove { Branch, Grove, Net, Tilt, TipX }
import ./tuning { Pitch }

pub fn net_at(x: Int, y: Int, pitch: Pitch = 9, tilt: Tilt = 0) -> Net {
  Net { middle: pixels(x, y), pitch, tilt }
}

// One branch at (300, 100), which drops an olive at the start of each loop.
pub fn grove_with(nets: [Net]) -> Grove {
  Grove { branches: [Branch { x: 300, y: 100, variety: :kalamata, interval: :eight_beats }], nets }
}

// Its olive strikes an A4 after 100 steps, and flies off to the right with a velocity of (277, 23).
pub fn ramp() -> Grove { grove_with([net_at(300, 250, tilt: 45)]) }

// From the ramp, the olive has 61.5 pixels to fall, which brings it to a C4 at step 158.
pub fn stairs() -> Grove { grove_with(ramp().nets + [net_at(460, 310, pitch: 5)]) }

// Its olive strikes one level A4 16 times.
pub fn trampoline() -> Grove { grove_with([net_at(300, 250)]) }

// Its olive rebounds steeply from an A4, so its arc to a C3 stays close to its fall.
pub fn steep() -> Grove {
  grove_with([net_at(300, 400, tilt: 10), net_at(600, 400, pitch: 0)])
}

pub fn with_branch_at(take grove: Grove, x: TipX) -> Grove {
  grove.branches.push(Branch { x, y: 100, variety: :picual })
  grove
}

// Two branches share the ramp's net.
pub fn duet() -> Grove { with_branch_at(ramp(), 310) }

// Two branches share the stairs' second net.
pub fn stairs_duet() -> Grove { with_branch_at(stairs(), 500) }

// Two more branches drop past the trampoline's ends, and by default leave it no room to grow.
pub fn trio(left: TipX = 245, right: TipX = 355) -> Grove {
  with_branch_at(with_branch_at(trampoline(), left), right)
}

pub data Placement { branch: u8, step: u16, pitch: Pitch, tilt: Tilt }

// Nets that are scattered at random are seldom hit, so each of these is hung on a path.
pub fn tangled_grove(placements: [Placement]) -> Grove {
  var tangle = grove_with([])
  tangle.branches.push(Branch { x: 700, y: 80, variety: :picual, drop_tick: 3 })
  for placement in placements {
    path = flights_in(tangle)[placement.branch % 2].path
    middle = path[(Int(placement.step) + 60) % path.size].plus(pixels(0, 3))
    net = Net { middle, pitch: placement.pitch, tilt: placement.tilt }
    if net.is_in_grove() { tangle.nets.push(net) }
  }

  tangle
}
