import ./geometry { pixels }
import ./samples { grove_with, net_at }

test "a stretched net is always tied where the drag began" (x: i16, y: i16) {
  anchor = pixels(500, 300)
  cord = stretched(anchor, anchor.plus(Point { x, y })).cord()
  expect cord.from == anchor or cord.to == anchor
}

test "a net is the same whichever way it's stretched" {
  expect stretched(pixels(250, 200), pixels(350, 200)) == net_at(300, 200)
  expect stretched(pixels(350, 200), pixels(248, 200)) == net_at(300, 200)
  expect stretched(pixels(350, 200), pixels(280, 270)).tilt == -45
}

test "even the shortest net can be held by its middle or by either knot" {
  tiny = grove_with([net_at(500, 300, pitch: 15)])
  expect grip_at(tiny, pixels(508, 305), 16_00) == :net(0)
  expect grip_at(tiny, pixels(482, 300), 16_00) == :knot(0, true)
  expect grip_at(tiny, pixels(530, 300), 16_00) == :knot(0, false)
  expect grip_at(tiny, pixels(500, 320), 16_00) == :air
}
