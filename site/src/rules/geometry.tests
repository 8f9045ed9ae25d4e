type Small = Int where 0 <= it <= 3

fn segment(x1: Int, y1: Int, x2: Int, y2: Int) -> Segment {
  Segment { from: Point { x: x1, y: y1 }, to: Point { x: x2, y: y2 } }
}

test "segments touch where they cross or meet, and not where only their lines do" {
  expect segment(0, 0, 4, 4).touches(segment(0, 4, 4, 0))
  expect segment(0, 0, 4, 0).touches(segment(4, 0, 9, 9))
  expect not segment(0, 0, 4, 4).touches(segment(3, 2, 4, 0))
  expect not segment(0, 0, 1, 1).touches(segment(2, 2, 3, 3))
}

fn magnified_point(line: Segment, part: Int, parts: Int) -> Point {
  line.from.times(parts).plus(line.span().times(part))
}

// On a grid this small, two segments can only meet at a fraction with a denominator of up to 18.
fn share_a_point(one: Segment, other: Segment) -> Bool {
  for parts in 1..=18 {
    for i in 0..=parts {
      for j in 0..=parts {
        if magnified_point(one, i, parts) == magnified_point(other, j, parts) { return true }
      }
    }
  }

  false
}

test "touching agrees with a search for a shared point" (n: [Small; 8]) {
  one = segment(n[0], n[1], n[2], n[3])
  other = segment(n[4], n[5], n[6], n[7])
  expect one.touches(other) == share_a_point(one, other)
}

test "vectors are measured and resized" {
  expect pixels(3, 4).length() == 500
  expect pixels(3, 4).with_length(-1000) == pixels(-6, -8)
  expect pixels(5, 0).along(pixels(3, 4)) == 300
}
