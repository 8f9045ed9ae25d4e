import ./grove { Branch }
import ./plan { crossings }
import ./samples { Placement, grove_with, net_at, tangled_grove }
import ./tunes { presets }

// The step and pitch of each of a branch's bounces.
fn heard(score: Score, branch: Size) -> List<(Int, Int)> {
  score.flights[branch].bounces.map(it => (it.step, Int(score.grove.nets[it.net].pitch)))
}

// The olive flies as it did up to `parting`, and the only nets to change are those that the branch
// alone plays, and not before the bounce `first`.
fn expect_the_rest_kept(before: Score, after: Score, branch: Size, first: Size, parting: Int) {
  expect after.grove.is_valid()
  var loose = before.flights[branch].bounces.map(bounce => bounce.net)
  for other, was in before.flights {
    kept = if other == branch { was.bounces[..first] } else { was.bounces[..] }
    loose.retain(net => kept.all(bounce => bounce.net != net))
    if other == branch {
      expect after.flights[other].path[..parting + 1] == was.path[..parting + 1]
    } else {
      expect after.flights[other].path == was.path and heard(after, other) == heard(before, other)
    }
  }

  for i, net in before.grove.nets { expect loose.has(i) or after.grove.nets.has(net) }
}

fn checked_move(score: Score, branch: Size, bounce: Size, tick: Int) -> Score? {
  after = try moved(score, branch, bounce, tick)
  var tune = heard(score, branch)
  expect_the_rest_kept(score, after, branch, bounce, min(tune[bounce].0, tick * 16))
  tune[bounce].0 = tick * 16
  expect heard(after, branch) == tune and after.grove.nets.size == score.grove.nets.size
  after
}

test "in the three tunes, at least 60 of the 68 short moves keep their later notes" {
  var allowed = 0, kept = 0, crossed = 0
  for (_, grove) in presets {
    score = Score(grove)
    for branch, flight in score.flights {
      for bounce in 0..flight.bounces.size - 1 {
        for shift in [-2, -1, 1, 2] {
          tick = flight.bounces[bounce].step / 16 + shift
          _ = fit(score, branch, bounce, tick) catch _ { continue }
          allowed += 1
          after = checked_move(score, branch, bounce, tick) else continue
          kept += 1
          crossed += crossings(after.grove.nets)
        }
      }
    }
  }

  // README.md gives the number that's kept.
  expect (allowed, kept, crossed) == (68, 67, 1)
}

test "a move that already keeps the tune slides just one net" {
  stairs = Score(grove_with([net_at(300, 250, tilt: 45), net_at(460, 310, pitch: 5)]))
  expect moved(stairs, 0, 1, 12)?.grove == fit(stairs, 0, 1, 12).grove
}

test "a hollow note keeps its exact time" {
  stairs = Score(grove_with([net_at(300, 250, tilt: 45), net_at(460, 310, pitch: 5)]))
  expect checked_move(stairs, 0, 0, 8).map(it => heard(it, 0)) == some([(128, 9), (158, 5)])
}

test "a moved note steers clear of a silent net, and leaves it where it is" {
  score = Score(grove_with([net_at(300, 345, tilt: 45), net_at(460, 310, pitch: 5)]))
  expect fit(score, 0, 0, 6).flights[0].bounces.size == 2
  expect checked_move(score, 0, 0, 6) is not none
}

test "a later net that another branch plays has to be struck where it hangs" {
  var duet = grove_with([net_at(300, 250, tilt: 45), net_at(460, 310, pitch: 5)])
  duet.branches.push(Branch { x: 500, y: 100, variety: :picual })
  expect checked_move(Score(duet), 0, 0, 2).map(it => it.grove.nets[1]) == duet.nets[1]

  // By tick 9, the olive is too far below that net to get back up in time.
  expect fit(Score(duet), 0, 0, 9) succeeds
  expect moved(Score(duet), 0, 0, 9) is none
}

test "a note can't pass the next one and keep the order" {
  score = Score(presets[0].1)
  expect fit(score, 0, 1, 18) succeeds
  expect moved(score, 0, 1, 18) is none
}

test "in any grove, a move keeps the rest of the tune" (
  placements: [Placement; 6],
  pick: u8,
  is_later: Bool,
) {
  score = Score(tangled_grove(placements))
  bounces = score.flights[0].bounces
  if bounces.is_empty() { return }
  bounce = Int(pick) % bounces.size
  _ = checked_move(score, 0, bounce, bounces[bounce].step / 16 + if is_later { 1 } else { -1 })
}
