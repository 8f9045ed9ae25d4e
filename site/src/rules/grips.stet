// What a hand can take hold of in the grove, and what dragging it does.
import ./geometry { Point, Segment, pixel }
import ./grove { Grove, Net, Tilt }
import ./tuning { pitch_for }

pub type Grip = air | net(index: Size) | knot(index: Size, is_left: Bool) | branch(index: Size)

// The nearest thing that's within `reach` of the point.
pub fn grip_at(grove: Grove, point: Point, reach: Int) -> Grip {
  var candidates = List<(Grip, Point)>()
  for index, branch in grove.branches { candidates.push((:branch(index), branch.tip())) }
  for index, net in grove.nets {
    cord = net.cord()
    candidates.push((:knot(index, true), cord.from))
    candidates.push((:knot(index, false), cord.to))
    candidates.push((:net(index), nearest_on_body(cord, point)))
  }

  (grip, at) = candidates.min_by(it => it.1.minus(point).length()) else return :air
  if at.minus(point).length() <= reach { grip } else { :air }
}

// A net's body stops short of its ends, which leaves those to the knots.
fn nearest_on_body(cord: Segment, point: Point) -> Point {
  limit = cord.span().length() / 2 - 16 * pixel
  offset = point.minus(cord.middle()).along(cord.span()).clamp(-limit, limit)
  cord.middle().plus(cord.span().with_length(offset))
}

// The grove after a drag, or none if that isn't allowed. A drag through the air stretches a new
// net.
pub fn dragged(grove: Grove, grip: Grip, drag: Segment) -> Grove? {
  claim if result is some(changed) { changed.is_valid() }

  var edited = grove
  match grip {
    :air => edited.nets.push(stretched(drag.from, drag.to))
    :net(index) => edited.nets[index].middle = grove.nets[index].middle.plus(drag.span())
    :knot(index, is_left) => {
      cord = grove.nets[index].cord()
      (held, anchor) = if is_left { (cord.from, cord.to) } else { (cord.to, cord.from) }
      edited.nets[index] = stretched(anchor, held.plus(drag.span()))
    }
    :branch(index) => edited.branches[index].move_by(drag.span())
  }

  if edited.is_valid() { edited } else { none }
}

// A net that's tied at `anchor`, and ends as near to `end` as its tuning allows.
fn stretched(anchor: Point, end: Point) -> Net {
  side = if end.x < anchor.x { -1 } else { 1 }
  span = end.minus(anchor).times(side)
  tilt: Tilt = F64(span.y).atan2(F64(span.x)).to_degrees().round().to_int_clamped(-90, 90)
  net = Net { middle: anchor, pitch: pitch_for(span.length() / pixel), tilt }
  Net { ..net, middle: anchor.plus(net.cord().span().times(side, over: 2)) }
}
