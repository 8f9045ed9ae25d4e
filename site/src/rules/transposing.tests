import ./grove { Grove }
import ./plan { crossings }
import ./samples {
  Placement, grove_with, net_at, stairs_duet, tangled_grove, trampoline, trio, with_branch_at,
}
import ./tunes { presets }

// Every branch strikes the same nets at the same steps, and all but this one keep their paths.
fn keeps_time(before: Score, grove: Grove, branch: Size) -> Bool {
  if not grove.is_valid() { return false }
  for other, now in Score(grove).flights {
    was = before.flights[other]
    if now.bounces.map(it => (it.step, it.net)) != was.bounces.map(it => (it.step, it.net)) {
      return false
    }

    if other != branch and now.path != was.path { return false }
  }

  true
}

// Also returns how many nets had to leave their middles or tilts.
fn checked_transposing(score: Score, branch: Size, steps: Int) -> (Score, Int) {
  after = transposed(score, branch, steps)
  expect keeps_time(score, after.grove, branch)
  expect Grove { ..after.grove, nets: score.grove.nets } == score.grove
  expect after.grove.nets.size == score.grove.nets.size

  var rehung = 0
  for i, was in score.grove.nets {
    now = after.grove.nets[i]
    if score.flights[branch].bounces.all(bounce => bounce.net != i) {
      expect now == was
      continue
    }

    expect now.pitch == was.pitch + steps
    if (now.middle, now.tilt) == (was.middle, was.tilt) { continue }
    rehung += 1
    var put_back = copy after.grove
    (put_back.nets[i].middle, put_back.nets[i].tilt) = (was.middle, was.tilt)
    expect not keeps_time(score, put_back, branch)
  }

  (after, rehung)
}

test "every lane of the three tunes can be transposed as far as the scale goes" {
  var done = 0, in_place = 0, tilted = 0
  for (_, grove) in presets {
    score = Score(grove)
    for branch in 0..score.flights.size {
      for steps in -15..=15 {
        if steps == 0 or not stays_in_scale(score, branch, steps) { continue }
        (after, rehung) = checked_transposing(score, branch, steps)
        done += 1
        if rehung == 0 { in_place += 1 }
        if after.grove.nets.map(it => it.tilt) != grove.nets.map(it => it.tilt) { tilted += 1 }
      }
    }
  }

  expect (done, in_place, tilted) == (106, 93, 3)
}

test "the scale's ends are set by the lane's own highest and lowest notes" {
  // Picual goes from D4 to C5, while Kalamata has the lowest note of all.
  score = Score(presets[0].1)
  expect [-7, -6, 5, 6].map(steps => stays_in_scale(score, 0, steps)) == [false, true, true, false]
}

test "a net that's struck many times is recut once, and slid if the olive would miss it" {
  (x, rehung) = each((300, 0), (345, 1))
  score = Score(grove_with([net_at(x, 250)]))
  expect score.flights[0].bounces.size == 16
  expect checked_transposing(score, 0, 2).1 == rehung
}

test "a net that's slid keeps its tilt, and isn't struck at a knot" {
  edge = Score(grove_with([net_at(345, 250)]))
  expect transposed(edge, 0, 6).grove.nets == [net_at(312, 250, pitch: 15)]
}

test "a net that would outgrow the grove is slid back in" {
  var corner = grove_with([net_at(40, 250, pitch: 15)])
  corner.branches[0].x = 40
  expect checked_transposing(Score(corner), 0, -8).0.grove.nets == [net_at(60, 250, pitch: 7)]
}

test "a net that would catch another branch's olives is slid clear of them" {
  score = Score(with_branch_at(trampoline(), 360))
  expect checked_transposing(score, 0, -3).0.grove.nets == [net_at(294, 250, pitch: 6)]
}

test "a net keeps its place even if it then crosses another" {
  tight = Score(grove_with([net_at(300, 250, tilt: 45), net_at(250, 200, pitch: 15, tilt: -45)]))
  (after, rehung) = checked_transposing(tight, 0, -9)
  expect rehung == 0 and crossings(after.grove.nets) == 1
}

test "a net through a tip still plays as each olive drops" {
  expect checked_transposing(Score(grove_with([net_at(345, 100)])), 0, 3).1 == 1
}

test "a lane isn't transposed if another branch plays one of its nets" {
  expect transposed(Score(stairs_duet()), each(0, 1), each(-1, 1)) fails RewriteRefusal.shared_net
}

test "there's no way if a net has no room between two other branches' paths" {
  expect transposed(Score(trio()), 0, -2) fails RewriteRefusal.no_way
}

test "in any grove, transposing keeps every time, and moves no net that could stay" (
  placements: [Placement; 6],
  is_second: Bool,
) {
  score = Score(tangled_grove(placements))
  branch = if is_second { 1 } else { 0 }
  for steps in [-4, -1, 1, 4] {
    if not stays_in_scale(score, branch, steps) { continue }
    _ = checked_transposing(score, branch, steps) catch _ { continue }
  }
}
