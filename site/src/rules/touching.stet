// Proves that `Segment.touches` misses no crossing.
part of geometry

// Every claim that an arc is clear rests on this.
pub proof fn a_shared_point_is_a_touch(one: Segment, other: Segment, i: Int, j: Int, parts: Int) {
  require meet_at(one, other, i, j, parts)
  claim if one.touches(other) returns is_touching { is_touching }

  ranges_that_meet_overlap(one.from.x, one.to.x, other.from.x, other.to.x, i, j, parts)
  ranges_that_meet_overlap(one.from.y, one.to.y, other.from.y, other.to.y, i, j, parts)

  // The point is on both lines, so each segment has to reach across the other's.
  a_line_separates_what_it_meets(one, other, i, j, parts)
  a_line_separates_what_it_meets(other, one, j, i, parts)
}

// Whether going i / parts of the way along one leads to the same point as j / parts along the
// other.
pub spec fn meet_at(one: Segment, other: Segment, i: Int, j: Int, parts: Int) -> Bool {
  parts > 0
    and 0 <= i <= parts
    and 0 <= j <= parts
    and mix(one.from.x, one.to.x, i, parts) == mix(other.from.x, other.to.x, j, parts)
    and mix(one.from.y, one.to.y, i, parts) == mix(other.from.y, other.to.y, j, parts)
}

spec fn mix(from: Int, to: Int, part: Int, parts: Int) -> Int { from * (parts - part) + to * part }

proof fn a_line_separates_what_it_meets(line: Segment, other: Segment, i: Int, j: Int, parts: Int) {
  require meet_at(line, other, i, j, parts)
  claim if line.separates(other) returns does_separate { does_separate }

  (x, y) = (line.to.x - line.from.x, line.to.y - line.from.y)
  (x1, y1) = (other.from.x - line.from.x, other.from.y - line.from.y)
  (x2, y2) = (other.to.x - line.from.x, other.to.y - line.from.y)

  // A point's distance from the line changes evenly along the other segment, and is 0 where they
  // meet.
  ranges_that_meet_overlap(0, 0, x * y1 - y * x1, x * y2 - y * x2, i, j, parts)
}

proof fn ranges_that_meet_overlap(a: Int, b: Int, c: Int, d: Int, i: Int, j: Int, parts: Int) {
  require parts > 0 and 0 <= i <= parts and 0 <= j <= parts
  require mix(a, b, i, parts) == mix(c, d, j, parts)
  claim min(a, b) <= max(c, d) and min(c, d) <= max(a, b)
}
