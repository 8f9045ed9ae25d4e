import ./geometry { pixels }
import ./grove { Net }
import ./samples { Placement, grove_with, net_at, tangled_grove }

fn flight_through(nets: [Net]) -> Flight { flights_in(grove_with(nets))[0] }

// In n steps, an olive falls 3 n (n - 1) / 2 hundredths of a pixel.
test "with no nets, an olive falls straight to its terrace" {
  flight = flight_through([])
  expect flight.bounces.is_empty()
  expect flight.path[100] == Point { x: 300_00, y: 248_50 }
  expect flight.path.size == 164
}

test "a level net sends an olive back up, a little slower" {
  bounce = flight_through([net_at(300, 250)]).bounces[0]
  expect (bounce.step, bounce.force) == (100, 300)
  expect bounce.olive.velocity == Point { x: 0, y: -255 }
}

test "a tilted net sends an olive toward its lower end" {
  expect flight_through([net_at(300, 250, tilt: 45)]).bounces[0].olive.velocity
    == Point { x: 277, y: 23 }
  expect flight_through([net_at(300, 250, tilt: -45)]).bounces[0].olive.velocity
    == Point { x: -277, y: 23 }
}

test "of two nets within one stride, the nearer is struck" {
  expect flight_through([net_at(300, 251), net_at(300, 249)]).bounces[0].net == 1
  expect flight_through([net_at(300, 249), net_at(300, 251)]).bounces[0].net == 0
}

test "a steep net can't be struck through a level one that covers it" {
  // The olive's stride crosses the level net at 250, and the steep one at 251.
  expect flight_through([net_at(300, 250), net_at(300, 251, tilt: 80)]).bounces[0].net == 0
}

test "an olive that never leaves a net is kept by it in the end" {
  flight = fly(pixels(1000, 50), [net_at(1000, 577).cord()])
  expect flight.bounces.size == most_bounces
  expect flight.path.size < most_steps
}

test "every flight ends by itself" (placements: [Placement; 8]) {
  for flight in flights_in(tangled_grove(placements)) {
    expect is_gone(flight.path[flight.path.size - 1]) or flight.bounces.size == most_bounces
  }
}
