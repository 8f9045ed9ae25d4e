import ./flight { flights_in }
import ./geometry { pixels }
import ./grove { Net, Tilt }
import ./samples { Placement, tangled_grove }
import ./tuning { Pitch }

test "an arc agrees with a fall that's taken step by step" (
  speeds: (i8, i8),
  steps: u8,
  near: (u8, i8, i8),
  pitch: Pitch,
  tilt: Tilt,
) {
  velocity = Point { x: Int(speeds.0) * 3, y: Int(speeds.1) * 3 + Int(steps) % 3 }
  arc = Arc { olive: Olive { at: pixels(500, 300), velocity }, steps }
  middle = arc.olive_at(near.0).at.plus(Point { x: Int(near.1) * 20, y: Int(near.2) * 20 })
  cord = Net { middle, pitch, tilt }.cord()

  var olive = copy arc.olive, has_touched = false, has_gone = false
  for _ in 0..steps {
    has_touched = has_touched or cord.touches(olive.stride())
    olive.fall()
    has_gone = has_gone or is_gone(olive.at)
  }

  expect arc.end() == olive
  expect arc.touches(cord) == has_touched
  expect arc.stays_aloft() == (not has_gone and is_in_grove(olive.at))
}

test "a level cord is touched at the very top of an arc, and not just above it" {
  rise = each(90, 91, 92)
  arc = Arc {
    olive: Olive { at: pixels(500, 300), velocity: Point { x: 10, y: -rise } },
    steps: 80,
  }

  top = List.filled_by(80, step => arc.y_at(step)).min() else panic("the arc has steps")
  for (y, is_touched) in [(top, true), (top - 1, false)] {
    expect arc.touches(Net { middle: Point { x: 500_00, y }, pitch: 0, tilt: 0 }.cord())
      == is_touched
  }
}

test "an arc that cuts the corner of a terrace doesn't stay aloft" {
  arc = Arc { olive: Olive { at: pixels(170, 468), velocity: Point { x: 100, y: 40 } }, steps: 20 }
  expect is_in_grove(arc.end().at) and not arc.stays_aloft()
}

test "a flight's arcs join up into its path" (placements: [Placement; 6]) {
  for flight in flights_in(tangled_grove(placements)) {
    joined = arcs_of(flight).flat_map(arc => List.filled_by(arc.steps, i => arc.olive_at(i).at))
    expect joined == flight.path[..flight.path.size - 1]
  }
}
