import ./geometry { pixels }

test "a cord is as long as its pitch says, at any tilt" (pitch: Pitch, tilt: Tilt) {
  cord = Net { middle: pixels(500, 300), pitch, tilt }.cord()
  expect (cord.span().length() - length_of(pitch) * pixel).abs() <= 2
  expect cord.middle() == pixels(500, 300)
}

test "a positive tilt lowers the right end" {
  cord = Net { middle: pixels(500, 300), pitch: 9, tilt: 30 }.cord()
  expect cord.to == Point { x: 543_30, y: 325_00 }
}

test "a net has to be inside the edges and above its terrace" {
  expect Net { middle: pixels(50, 300), pitch: 9, tilt: 0 }.is_in_grove()
  expect not Net { middle: pixels(49, 300), pitch: 9, tilt: 0 }.is_in_grove()
  expect Net { middle: pixels(1000, 500), pitch: 9, tilt: 0 }.is_in_grove()
  expect not Net { middle: pixels(100, 500), pitch: 9, tilt: 0 }.is_in_grove()
}

test "any grove can be judged without a panic" (grove: Grove) {
  expect not grove.is_valid() or not grove.branches.is_empty()
}
