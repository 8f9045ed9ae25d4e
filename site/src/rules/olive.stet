// How one olive falls, and how it comes off a net.
import ./geometry { Point, Segment }

// Speeds are in hundredths of a pixel for each step.
pub const gravity = 3
const springiness_percent = 85

// Even the softest touch throws an olive clear for two ticks, so it hops and never buzzes.
const least_rebound = 48

pub data Olive { at: Point, velocity: Point = Point { x: 0, y: 0 } }

// The way that it's about to go, if nothing stops it.
pub fn Olive.stride(self) -> Segment { Segment { from: @at, to: @at.plus(@velocity) } }

pub fn Olive.fall(edit self) {
  @at = @at.plus(@velocity)
  @velocity.y += gravity
}

// Turns the olive round where it is, a stride short of the cord, and returns how hard it struck.
pub fn Olive.rebound(edit self, cord: Segment) -> Int {
  claim @at == old @at

  across = Point { x: cord.span().y, y: -cord.span().x }
  away = if @velocity.dot(across) > 0 { across.times(-1) } else { across }
  force = -@velocity.along(away)
  leaving = max(force * springiness_percent / 100, least_rebound)
  @velocity = @velocity.plus(away.with_length(force + leaving))
  force
}
