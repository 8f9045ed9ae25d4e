// Points and segments in whole numbers, so that a flight comes out the same on every machine.
import json { Json }

part touching

// The rules measure in hundredths of the picture's pixels.
pub const pixel = 100

// A position or a velocity, with y pointing down.
pub data Point is Json { x: Int, y: Int }

pub fn pixels(x: Int, y: Int) -> Point { Point { x: x * pixel, y: y * pixel } }

pub fn Point.plus(self, other: Point) -> Point { Point { x: @x + other.x, y: @y + other.y } }
pub fn Point.minus(self, other: Point) -> Point { Point { x: @x - other.x, y: @y - other.y } }

pub fn Point.times(self, factor: Int, over: Int = 1) -> Point {
  Point { x: @x * factor / over, y: @y * factor / over }
}

pub fn Point.dot(self, other: Point) -> Int { @x * other.x + @y * other.y }
pub fn Point.cross(self, other: Point) -> Int { @x * other.y - @y * other.x }
pub fn Point.length(self) -> Size { F64(@dot(self)).sqrt().round().to_int_clamped(0, 1 << 32) }

// The same direction at another length, or the opposite direction if that's negative.
pub fn Point.with_length(self, length: Int) -> Point {
  require @length() > 0

  @times(length, over: @length())
}

// How far this vector goes in the given direction.
pub fn Point.along(self, direction: Point) -> Int {
  require direction.length() > 0

  @dot(direction) / direction.length()
}

pub data Segment { from: Point, to: Point }

pub fn Segment.span(self) -> Point { @to.minus(@from) }
pub fn Segment.middle(self) -> Point { @from.plus(@to).times(1, over: 2) }

// Whether the two have any point in common, even an end.
pub fn Segment.touches(self, other: Segment) -> Bool {
  overlap(@from.x, @to.x, other.from.x, other.to.x)
    and overlap(@from.y, @to.y, other.from.y, other.to.y)
    and @separates(other)
    and other.separates(self)
}

// How much of this segment, from 0 to 1, comes before it reaches another that it touches.
pub fn Segment.share_before(self, other: Segment) -> F64 {
  (span, to_start, to_end) = (@span(), other.from.minus(@from), other.to.minus(@from))
  turn = span.cross(other.span())
  if turn != 0 { return F64(to_start.cross(other.span())) / F64(turn) }

  // The two lie along one line.
  ahead = min(to_start.dot(span), to_end.dot(span))
  if ahead <= 0 { 0.0 } else { F64(ahead) / F64(span.dot(span)) }
}

fn overlap(a: Int, b: Int, c: Int, d: Int) -> Bool {
  min(a, b) <= max(c, d) and min(c, d) <= max(a, b)
}

// Whether the other's ends lie on both sides of this segment's line, or one of them lies on it.
fn Segment.separates(self, other: Segment) -> Bool {
  first = @span().cross(other.from.minus(@from))
  second = @span().cross(other.to.minus(@from))
  min(first, second) <= 0 <= max(first, second)
}
