import ./geometry { Point, Segment }
import ./grove { Branch, Grove }
import ./move_refusal { MoveReason }
import ./samples { Placement, grove_with, net_at, ramp, steep, tangled_grove, trampoline }

fn refusal(grove: Grove, bounce: Size, tick: Int) -> MoveReason? {
  _ = fit(Score(grove), 0, bounce, tick) catch refused { return refused.reason }
  none
}

test "a net in open air can be fitted to every tick of the fall" {
  tick = each(1..=9)
  fitted = fit(Score(ramp()), 0, 0, tick)
  step = tick * 16
  expect fitted.flights[0].bounces[0].step == step

  // An olive is halfway through step n when it has fallen 3 n² / 2.
  expect fitted.grove.nets[0].middle.minus(Point { x: 300_00, y: 100_00 + 3 * step * step / 2 })
      .length()
    < 1_50
}

test "a bounce can't come before the drop, or after the olive has landed" {
  expect refusal(ramp(), 0, each(-3, 0)) == :before_drop
  expect refusal(ramp(), 0, 10) == :no_room
  expect refusal(ramp(), 0, 11) == :out_of_reach
}

test "a bounce can't overtake the one before it" {
  two_steps = grove_with(ramp().nets + [net_at(460, 310)])
  expect refusal(two_steps, 1, 6) == :before_last_bounce
  expect refusal(two_steps, 1, 9) is none
}

test "a net can't be slid across the fall that comes before it" {
  expect refusal(steep(), 1, 21) is none
  _ = fit(Score(steep()), 0, 1, 12) catch refused {
    expect refused.reason == :blocks_arc and refused.clash?.x == 300_00
    return
  }

  expect false
}

test "a wide net can't wait just past the top of an arc, where it would be hit on the way up" {
  expect refusal(steep(), 1, 17) == :too_soon
}

test "a net can't be slid past another" {
  expect refusal(grove_with(ramp().nets + [net_at(300, 330)]), 0, 9) == :intercepted
}

test "a net can't go where the arc runs along it" {
  // On tick 8, the olive is coming down at the second net's own tilt.
  shelf = grove_with([net_at(300, 250, tilt: 40), net_at(480, 310, tilt: 12)])
  expect refusal(shelf, 1, 8) == :missed
  expect refusal(shelf, 1, 10) is none
}

test "a net can't go where a slow olive would slip down it, and strike it late" {
  wall = grove_with([net_at(300, 250, tilt: 89)])
  expect refusal(wall, 0, 1) == :missed
  expect refusal(wall, 0, 5) is none
}

test "a net that's struck twice moves only for the first strike" {
  expect refusal(trampoline(), 0, 7) is none
  expect refusal(trampoline(), 1, 18) == :played_earlier
}

test "another branch's arcs and nets are left alone" {
  var pair = grove_with(ramp().nets + [net_at(430, 290, pitch: 15)])
  pair.branches.push(Branch { x: 510, y: 100, variety: :picual })
  expect refusal(pair, 1, 10) is none
  expect refusal(pair, 1, 11) == :blocks_branch
  pair.branches[1].x = 430
  expect refusal(pair, 1, 10) == :shared
}

test "in any grove, a fitted net stays clear of the way that the olive came" (
  placements: [Placement; 5],
  pick: u8,
) {
  score = Score(tangled_grove(placements))
  was = score.flights[0]
  if was.bounces.is_empty() { return }
  bounce = Int(pick) % min(was.bounces.size, 3)
  for shift in -2..=2 {
    tick = was.bounces[bounce].step / 16 + shift
    fitted = fit(score, 0, bounce, tick) catch _ { continue }
    expect fitted.grove.is_valid()
    cord = fitted.grove.nets[was.bounces[bounce].net].cord()
    for step in 0..min(tick * 16, was.bounces[bounce].step) {
      expect not cord.touches(Segment { from: was.path[step], to: was.path[step + 1] })
    }
  }
}

test "the open ticks end where something is in the way" {
  expect open_ticks(Score(ramp()), 0, 0) == [1, 2, 3, 4, 5, 6, 7, 8, 9]
  expect open_ticks(Score(grove_with(ramp().nets + [net_at(300, 330)])), 0, 0)
    == [1, 2, 3, 4, 5, 6, 7]
}

test "a net through the tip can be slid down the fall" {
  expect open_ticks(Score(grove_with([net_at(300, 100)])), 0, 0) == [1, 2, 3, 4, 5, 6, 7, 8, 9, 10]
}

test "the open ticks reach from one end of a tall arc to the other" {
  // The olive falls from the highest tip to the lowest terrace, and comes down again 20 ticks
  // later.
  var lob =
    grove_with([net_at(1040, 570, pitch: 15, tilt: -2), net_at(926, 566, pitch: 15, tilt: 30)])
  lob.branches[0] = Branch { x: 1040, y: 50, variety: :kalamata }

  // On tick 22, the net would hang just past the top of the arc.
  reachable: List<Int> = [15, 16, 17, 18, 19, 20, 21, 23, 24, 25, 26, 27, 28, 29, 30, 31]
  expect open_ticks(Score(lob), 0, 1) == reachable
  expect open_ticks(fit(Score(lob), 0, 1, 15), 0, 1) == reachable
}
