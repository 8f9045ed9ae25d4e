import ./grove { Grove }
import ./plan { crossings }
import ./samples {
  Placement, duet, grove_with, net_at, ramp, stairs, stairs_duet, tangled_grove, trampoline,
}
import ./tunes { presets }

// The step and pitch of each of a branch's bounces.
fn heard(score: Score, branch: Size) -> List<(Int, Int)> {
  score.flights[branch].bounces.map(it => (it.step, Int(score.grove.nets[it.net].pitch)))
}

// The olive flies as it did up to `parting`, and the only nets to change are those that the branch
// alone plays, and not before the bounce `first`.
fn expect_the_rest_kept(before: Score, after: Score, branch: Size, first: Size, parting: Int) {
  expect after.grove.is_valid()
  var movable = before.flights[branch].bounces.map(bounce => bounce.net)
  for other, was in before.flights {
    kept = if other == branch { was.bounces[..first] } else { was.bounces[..] }
    movable.retain(net => kept.all(bounce => bounce.net != net))
    if other == branch {
      expect after.flights[other].path[..parting + 1] == was.path[..parting + 1]
    } else {
      expect after.flights[other].path == was.path and heard(after, other) == heard(before, other)
    }
  }

  for i, net in before.grove.nets { expect movable.has(i) or after.grove.nets.has(net) }
}

fn checked_move(score: Score, branch: Size, bounce: Size, tick: Int) -> Score? {
  after = try moved(score, branch, bounce, tick)
  var tune = heard(score, branch)
  expect_the_rest_kept(score, after, branch, bounce, min(tune[bounce].0, tick * 16))
  tune[bounce].0 = tick * 16
  expect heard(after, branch) == tune and after.grove.nets.size == score.grove.nets.size
  after
}

test "in the three tunes, 67 of the 68 short moves keep their later notes" {
  var allowed = 0, kept = 0, crossed = 0
  for (_, grove) in presets {
    score = Score(grove)
    for branch, flight in score.flights {
      for bounce in 0..flight.bounces.size - 1 {
        for shift in [-2, -1, 1, 2] {
          tick = flight.bounces[bounce].step / 16 + shift
          _ = fit(score, branch, bounce, tick) catch _ { continue }
          allowed += 1
          after = checked_move(score, branch, bounce, tick) else continue
          kept += 1
          crossed += crossings(after.grove.nets)
        }
      }
    }
  }

  // The owner asks for at least 60.
  expect (allowed, kept, crossed) == (68, 67, 1)
}

test "a move that already keeps the tune slides just one net" {
  expect moved(Score(stairs()), 0, 1, 12)?.grove == fit(Score(stairs()), 0, 1, 12).grove
}

test "a hollow note keeps its exact time" {
  expect checked_move(Score(stairs()), 0, 0, 8).map(it => heard(it, 0))
    == some([(128, 9), (158, 5)])
}

test "a moved note steers clear of a silent net, and leaves it where it is" {
  score = Score(grove_with([net_at(300, 345, tilt: 45), net_at(460, 310, pitch: 5)]))
  expect fit(score, 0, 0, 6).flights[0].bounces.size == 2
  expect checked_move(score, 0, 0, 6) is not none
}

test "a later net that another branch plays has to be struck where it hangs" {
  expect checked_move(Score(stairs_duet()), 0, 0, 2).map(it => it.grove.nets[1])
    == stairs_duet().nets[1]

  // By tick 9, the olive is too far below that net to get back up in time.
  expect fit(Score(stairs_duet()), 0, 0, 9) succeeds
  expect moved(Score(stairs_duet()), 0, 0, 9) is none
}

test "a note can't pass the next one and keep the order" {
  score = Score(presets[0].1)
  expect fit(score, 0, 1, 18) succeeds
  expect moved(score, 0, 1, 18) is none
}

test "in any grove, a move keeps the rest of the tune" (
  placements: [Placement; 6],
  pick: u8,
  is_later: Bool,
) {
  score = Score(tangled_grove(placements))
  bounces = score.flights[0].bounces
  if bounces.is_empty() { return }
  bounce = Int(pick) % bounces.size
  _ = checked_move(score, 0, bounce, bounces[bounce].step / 16 + if is_later { 1 } else { -1 })
}

fn checked_retuning(score: Score, branch: Size, bounce: Size, pitch: Pitch) -> Score {
  after = retuned(score, branch, bounce, pitch)
  var tune = heard(score, branch)
  expect_the_rest_kept(score, after, branch, bounce, tune[bounce].0)
  tune[bounce].1 = pitch
  expect heard(after, branch) == tune and after.grove.nets.size == score.grove.nets.size
  after
}

fn checked_erasing(score: Score, branch: Size, bounce: Size) -> Score {
  after = erased(score, branch, bounce)
  var tune = heard(score, branch)
  _ = tune.remove(bounce)
  expect heard(after, branch) == tune and after.grove.nets.size == score.grove.nets.size - 1
  if bounce == 0 {
    expect_the_rest_kept(score, after, branch, 0, 0)
    return after
  }

  // The net before turns about its middle, or about the point that's struck.
  (was, now) =
    (score.flights[branch].bounces[bounce - 1], after.flights[branch].bounces[bounce - 1])
  expect_the_rest_kept(score, after, branch, bounce - 1, was.step)
  (from, to) = (score.grove.nets[was.net].middle, after.grove.nets[now.net].middle)
  expect (from.minus(was.olive.at).length() - to.minus(now.olive.at).length()).abs() < 6_00
  after
}

test "every note of the three tunes can be retuned by a step" {
  score = Score(presets[each(0..presets.size)].1)
  for note in score.notes() {
    for shift in [-1, 1] {
      _ = checked_retuning(
        score,
        note.branch,
        note.bounce,
        Pitch.of(note.pitch + shift) else continue,
      )
    }
  }
}

test "a net that's retuned stays where it is if it can" {
  expect retuned(Score(ramp()), 0, 0, 10).grove.nets == [net_at(300, 250, pitch: 10, tilt: 45)]
}

test "a net that's struck near its end is slid under the olive when it's shortened" {
  edge = Score(grove_with([net_at(334, 284, tilt: 45)]))
  expect checked_retuning(edge, 0, 0, 15).grove.nets[0].middle != edge.grove.nets[0].middle
}

test "a net that would cross another when it's lengthened is moved clear" {
  tight = Score(grove_with([net_at(300, 250, tilt: 45), net_at(250, 200, pitch: 15, tilt: -45)]))
  expect crossings([net_at(300, 250, pitch: 0, tilt: 45), tight.grove.nets[1]]) == 1
  expect crossings(checked_retuning(tight, 0, 0, 0).grove.nets) == 0
}

test "most notes of the three tunes can be erased" {
  var refused = List<(Int, Int, Int)>()
  for tune, (_, grove) in presets {
    score = Score(grove)
    for branch, flight in score.flights {
      for bounce in 0..flight.bounces.size {
        _ = checked_erasing(score, branch, bounce) catch :no_way {
          refused.push((tune, branch, bounce))
          continue
        }
      }
    }
  }

  // All but the last are first notes, without whose nets the olive would land too soon.
  expect refused == [(0, 0, 0), (0, 1, 0), (0, 2, 0), (1, 0, 0), (1, 1, 0), (2, 0, 0), (2, 0, 1)]
}

test "a net that plays another bounce can't be retuned or erased" {
  score = Score(each(duet(), trampoline()))
  expect retuned(score, 0, 0, 10) fails RewriteRefusal.busy_net
  expect erased(score, 0, 0) fails RewriteRefusal.busy_net
}

test "in any grove, retuning and erasing keep the rest of the tune" (
  placements: [Placement; 6],
  pick: u8,
  pitch: Pitch,
) {
  score = Score(tangled_grove(placements))
  count = score.flights[0].bounces.size
  if count == 0 { return }
  _ = checked_retuning(score, 0, Int(pick) % count, pitch) catch _ { score }
  _ = checked_erasing(score, 0, Int(pick) % count) catch _ { score }
}

// Also returns the age of the olive that plays the new note.
fn checked_writing(score: Score, branch: Size, tick: LoopTick, pitch: Pitch?) -> (Score, Int) {
  after = written(score, branch, tick, pitch)
  added = after.notes().filter(note => note.net == score.grove.nets.size)
  note = added.first_where(it => it.step() == tick * 16) else panic("no note is on the tick")
  var tune = heard(score, branch)
  expect_the_rest_kept(score, after, branch, note.bounce, note.age)
  inherited = tune[..note.bounce].last().map(it => it.1) else 5
  tune.insert(note.bounce, (note.age, pitch.map(it => Int(it)) else inherited))
  expect heard(after, branch) == tune and after.grove.nets.size == score.grove.nets.size + 1
  (after, note.age)
}

test "in the three tunes, a note can be written on all but one of the ticks that have an olive" {
  var missed = 0, done = 0, crossed = 0
  for (_, grove) in presets {
    score = Score(grove)
    for branch in 0..score.flights.size {
      for tick in 0..32 {
        if score.notes_of(branch).any(note => note.step() == tick * 16) { continue }
        (after, _) = checked_writing(score, branch, tick, none) catch refusal {
          if refusal != :no_olive { missed += 1 }
          continue
        }

        done += 1
        crossed += crossings(after.grove.nets)
      }
    }
  }

  expect (done, missed, crossed) == (225, 1, 4)
}

test "no note is written as the olive drops, or once it has landed" {
  empty = Score(grove_with([]))
  expect written(empty, 0, each(0, 11, 31), none) fails RewriteRefusal.no_olive
  expect checked_writing(empty, 0, 9, none).1 == 144
}

test "of two olives in the air, the older plays the note if it can" {
  var busy = grove_with([])
  busy.branches[0].interval = :one_beat
  expect checked_writing(Score(busy), 0, 3, none).1 == 7 * 16

  // Between these walls, the older olive couldn't leave a net without playing another.
  busy.nets = [net_at(298, 290, pitch: 0, tilt: 90), net_at(302, 290, pitch: 0, tilt: 90)]
  expect checked_writing(Score(busy), 0, 3, none).1 == 3 * 16
}

test "a tune can be written from nothing, with a note on every beat" {
  var score = Score(grove_with([]))
  for tick in 4..32 by 4 { score = checked_writing(score, 0, tick, none).0 }
  expect score.notes().size == 7 and crossings(score.grove.nets) == 0
}

test "the 32nd net can be written, and the 33rd can't" {
  nearly_full = Score(grove_with(List.filled_by(31, i => net_at(900, 100 + 10 * i))))
  full = checked_writing(nearly_full, 0, 6, none).0
  expect written(full, 0, 8, none) fails RewriteRefusal.full_grove
  expect RewriteRefusal.full_grove.words.contains("{most_nets} nets")
}

test "there's no way to give an olive a 17th bounce" {
  var hopping = grove_with([net_at(1000, 577)])
  hopping.branches[0].x = 1000
  expect Score(hopping).flights[0].bounces.size == 16
  expect written(Score(hopping), 0, 3, none) fails RewriteRefusal.no_way
}

test "in any grove, writing keeps the rest of the tune" (
  placements: [Placement; 6],
  tick: LoopTick,
  pitch: Pitch?,
) {
  _ = checked_writing(Score(tangled_grove(placements)), 0, tick, pitch) catch _ { return }
}

test "a rehung net keeps clear of the other nets' bags" {
  cords = erased(Score(presets[0].1), 0, 2).grove.nets.map(net => net.cord())
  for i, cord in cords {
    for end in [cord.from, cord.to] {
      post = Segment {
        from: end.minus(Point { x: 0, y: 12_00 }),
        to: end.plus(Point { x: 0, y: 12_00 }),
      }

      for j, other in cords { expect i == j or not other.touches(post) }
    }
  }
}
