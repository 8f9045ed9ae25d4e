// Groves for the other tests to use.
import ./geometry { pixels }
import ./grove { Branch, Grove, Net, Tilt }
import ./flight { flights_in }
import ./tuning { Pitch }

pub fn net_at(x: Int, y: Int, pitch: Pitch = 9, tilt: Tilt = 0) -> Net {
  Net { middle: pixels(x, y), pitch, tilt }
}

// One branch at (300, 100), which drops an olive at the start of each loop.
pub fn grove_with(nets: [Net]) -> Grove {
  Grove { branches: [Branch { x: 300, y: 100, variety: :kalamata, interval: :eight_beats }], nets }
}

pub data Placement { branch: u8, step: u16, pitch: Pitch, tilt: Tilt }

// Nets that are scattered at random are seldom hit, so each of these is hung on a path.
pub fn tangled_grove(placements: [Placement]) -> Grove {
  var tangle = grove_with([])
  tangle.branches.push(Branch { x: 700, y: 80, variety: :picual, drop_tick: 3 })
  for placement in placements {
    path = flights_in(tangle)[placement.branch % 2].path
    middle = path[(Int(placement.step) + 60) % path.size].plus(pixels(0, 3))
    net = Net { middle, pitch: placement.pitch, tilt: placement.tilt }
    if net.is_in_grove() { tangle.nets.push(net) }
  }

  tangle
}
