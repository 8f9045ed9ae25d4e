import ./geometry { pixels }
import ./grove { Net, Tilt }
import ./samples { Placement, grove_with, net_at, tangled_grove }

fn flight_through(nets: [Net]) -> Flight { flights_in(grove_with(nets))[0] }

// In n steps, an olive falls 3 n (n - 1) / 2 hundredths of a pixel.
test "with no nets, an olive falls straight to its terrace" {
  flight = flight_through([])
  expect flight.bounces.is_empty()
  expect flight.path[100] == Point { x: 300_00, y: 248_50 }
  expect flight.path.size == 164
}

test "a level net sends an olive back up, a little slower" {
  bounce = flight_through([net_at(300, 250)]).bounces[0]
  expect (bounce.step, bounce.force) == (100, 300)
  expect bounce.olive.velocity == Point { x: 0, y: -255 }
}

test "a tilted net sends an olive toward its lower end" {
  expect flight_through([net_at(300, 250, tilt: 45)]).bounces[0].olive.velocity
    == Point { x: 277, y: 23 }
  expect flight_through([net_at(300, 250, tilt: -45)]).bounces[0].olive.velocity
    == Point { x: -277, y: 23 }
}

test "of two nets within one stride, the nearer is struck" {
  expect flight_through([net_at(300, 251), net_at(300, 249)]).bounces[0].net == 1
  expect flight_through([net_at(300, 249), net_at(300, 251)]).bounces[0].net == 0
}

test "a steep net can't be struck through a level one that covers it" {
  // The olive's stride crosses the level net at 250, and the steep one at 251.
  expect flight_through([net_at(300, 250), net_at(300, 251, tilt: 80)]).bounces[0].net == 0
}

// The first `parts` hundredths of a segment, drawn 100 times as large so that nothing is rounded.
fn enlarged(segment: Segment, parts: Int = 100) -> Segment {
  from = segment.from.times(100)
  Segment { from, to: from.plus(segment.span().times(parts)) }
}

// A net that's hung across an olive's stride, by its middle or by its left end.
data Crossing { depth: u8, tilt: Tilt, is_upright: Bool, is_by_end: Bool }

fn Crossing.cord(self, stride: Segment) -> Segment {
  middle = stride.from.plus(Point { x: 0, y: Int(@depth) + 1 })
  net = Net { middle, pitch: 15, tilt: if @is_upright { 90 } else { @tilt } }
  if @is_by_end { Net { ..net, middle: net.cord().to }.cord() } else { net.cord() }
}

test "an olive reaches no other net before the one that it strikes" (
  crossings: [Crossing; 3],
  sideways: i8,
  is_straight: Bool,
) {
  velocity = Point { x: if is_straight { 0 } else { sideways }, y: 300 }
  stride = Olive { at: pixels(300, 250), velocity }.stride()
  cords = crossings.map(crossing => crossing.cord(stride))
  struck = first_touched(stride, cords) else return
  for parts in 0..=100 {
    way = enlarged(stride, parts)
    if cords.any(cord => enlarged(cord).touches(way)) {
      expect enlarged(cords[struck]).touches(way)
    }
  }
}

test "a net through a branch's tip doesn't buzz" {
  expect flight_through([net_at(300, 100)]).bounces.count(bounce => bounce.step < 16) == 1
}

test "an olive that never leaves a net is kept by it in the end" {
  flight = fly(pixels(1000, 50), [net_at(1000, 577).cord()])
  expect flight.bounces.size == most_bounces
  expect flight.path.size < most_steps
}

test "every flight ends by itself" (placements: [Placement; 8]) {
  for flight in flights_in(tangled_grove(placements)) {
    expect is_gone(flight.path[flight.path.size - 1])
      or flight.bounces.size == most_bounces
      or flight.bounces.map(bounce => bounce.step) == [0]
  }
}

test "an olive hops for a tick or more before it strikes the same net again" (
  placements: [Placement; 3],
  tilts: [Tilt; 2],
  offset: u8,
) {
  // Two of the nets pass through a tip, or within a hair of it.
  var grove = tangled_grove(placements)
  tip = grove.branches[0].tip()
  beside = tip.plus(Point { x: Int(offset) % 3 - 1, y: Int(offset) % 7 - 3 })
  grove.nets.push(Net { middle: tip, pitch: 9, tilt: tilts[0] })
  grove.nets.push(Net { middle: beside, pitch: 9, tilt: tilts[1] })
  for flight in flights_in(grove) {
    for i in 1..flight.bounces.size {
      (last, next) = (flight.bounces[i - 1], flight.bounces[i])
      expect next.net != last.net or next.step >= last.step + 16
    }
  }
}
