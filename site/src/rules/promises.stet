// What the edits on the timeline promise to do, and to leave alone. Only claims use this file.
import ./flight { Bounce, is_clear }
import ./grove { Grove }
import ./score { Score, drops_at }
import ./tuning { Pitch }

// The other branches fly as they did. So does this one, through its first `settled` bounces and up
// to the step `parting`. Nothing but nets is edited.
pub spec fn keeps_the_rest(
  before: Score,
  after: Score,
  branch: Int,
  settled: Int,
  parting: Int,
) -> Bool {
  after.grove.branches == before.grove.branches
    and after.grove.hour == before.grove.hour
    and after.grove.tempo == before.grove.tempo
    and keeps_start(before, after, branch, settled, parting)
    and every other in 0..before.flights.size {
      other == branch or keeps_flight(before, after, other)
    }
}

pub spec fn keeps_start(
  before: Score,
  after: Score,
  branch: Int,
  settled: Int,
  parting: Int,
) -> Bool {
  (was, now) = (before.flights[branch], after.flights[branch])
  parting < min(was.path.size, now.path.size)
    and settled <= min(was.bounces.size, now.bounces.size)
    and (every step in 0..=parting { now.path[step] == was.path[step] })
    and every i in 0..settled { keeps_bounce(before, after, branch, i) }
}

pub spec fn keeps_flight(before: Score, after: Score, branch: Int) -> Bool {
  (was, now) = (before.flights[branch], after.flights[branch])
  now.path == was.path
    and now.bounces.size == was.bounces.size
    and every i in 0..was.bounces.size { keeps_bounce(before, after, branch, i) }
}

// It has the same time, place and force, and its net has the same place, tilt and pitch. That net
// may have another number in the grove's list, since erasing a note takes one out.
pub spec fn keeps_bounce(before: Score, after: Score, branch: Int, i: Int) -> Bool {
  (was, now) = (before.flights[branch].bounces[i], after.flights[branch].bounces[i])
  now.step == was.step
    and now.olive == was.olive
    and now.force == was.force
    and after.grove.nets[now.net] == before.grove.nets[was.net]
}

// An edit that takes down no net can promise this too, of the bounces that `keeps_the_rest` covers.
pub spec fn keeps_net_numbers(before: Score, after: Score, branch: Int, settled: Int) -> Bool {
  every other, was in before.flights {
    every i in 0..if other == branch { settled } else { was.bounces.size } {
      after.flights[other].bounces[i].net == was.bounces[i].net
    }
  }
}

// Nothing is edited but the places of nets, which stay in the grove.
pub spec fn differs_by_slides(before: Grove, after: Grove) -> Bool {
  (after.branches, after.hour, after.tempo) == (before.branches, before.hour, before.tempo)
    and after.nets.size == before.nets.size
    and every i, was in before.nets {
      now = after.nets[i]
      now.pitch == was.pitch and now.tilt == was.tilt and (now == was or now.is_in_grove())
    }
}

// The same, where no net but `moved` is slid.
pub spec fn differs_by_a_slide(before: Grove, after: Grove, moved: Int) -> Bool {
  differs_by_slides(before, after)
    and after.nets[moved].is_in_grove()
    and every i in 0..before.nets.size { i == moved or after.nets[i] == before.nets[i] }
}

pub spec fn sounds(score: Score, branch: Int, bounce: Int, step: Int, pitch: Int) -> Bool {
  struck = score.flights[branch].bounces[bounce]
  struck.step == step and score.grove.nets[struck.net].pitch == pitch
}

// The old flight's bounce `from` has the time and pitch of the new flight's bounce `to`.
pub spec fn keeps_note(before: Score, after: Score, branch: Int, from: Int, to: Int) -> Bool {
  was = before.flights[branch].bounces[from]
  sounds(after, branch, to, was.step, before.grove.nets[was.net].pitch)
}

pub spec fn plays(bounces: [Bounce], net: Int) -> Bool {
  any bounce in bounces { bounce.net == net }
}

pub spec fn is_shared(score: Score, branch: Int, net: Int) -> Bool {
  any other, flight in score.flights { other != branch and plays(flight.bounces, net) }
}

// Only this branch plays the net, and not in its first `settled` bounces.
pub spec fn is_later_net(score: Score, branch: Int, settled: Int, net: Int) -> Bool {
  bounces = score.flights[branch].bounces
  plays(bounces, net) and not plays(bounces[..settled], net) and not is_shared(score, branch, net)
}

pub spec fn rehangs_only_later_nets(
  before: Score,
  after: Score,
  branch: Int,
  settled: Int,
) -> Bool {
  every i, net in before.grove.nets {
    after.grove.nets[i] == net or is_later_net(before, branch, settled, i)
  }
}

// One new net is struck at this age, and each old note is kept. With no pitch, the new note has
// that of the note before it, or else the sixth lowest.
pub spec fn adds_a_note(before: Score, after: Score, branch: Int, age: Int, pitch: Pitch?) -> Bool {
  was = before.flights[branch].bounces
  added = was.find_where(bounce => bounce.step >= age) else was.size
  inherited: Pitch = if added == 0 { 5 } else { before.grove.nets[was[added - 1].net].pitch }
  sounds(after, branch, added, age, pitch else inherited)
    and after.flights[branch].bounces.size == was.size + 1
    and after.flights[branch].bounces[added].net == before.grove.nets.size
    and (every i in 0..added { keeps_note(before, after, branch, i, i) })
    and (every i in added..was.size { keeps_note(before, after, branch, i, i + 1) })
    and keeps_the_rest(before, after, branch, added, age)
    and after.grove.nets.size == before.grove.nets.size + 1
    and rehangs_only_later_nets(before, after, branch, added)
}

// At this step of the loop, an olive left the branch `age` steps ago, and its flight hasn't ended.
pub spec fn is_aloft(score: Score, branch: Int, step: Int, age: Int) -> Bool {
  0 < age < score.flights[branch].path.size - 1
    and drops_at(score.grove.branches[branch], step - age)
}

// Only the pitches of the branch's nets differ, and every olive still strikes as it did.
pub spec fn is_recut_in_place(before: Score, after: Score, branch: Int, steps: Int) -> Bool {
  if after.flights.size != before.flights.size { return false }
  (was, now) = (before.flights[branch].bounces, after.flights[branch].bounces)
  after.grove.is_valid()
    and keeps_the_rest(before, after, branch, 0, 0)
    and now.size == was.size
    and (every i, it in was { now[i].step == it.step and now[i].net == it.net })
    and after.grove.nets.size == before.grove.nets.size
    and every i, net in before.grove.nets {
      recut = after.grove.nets[i]
      recut.middle == net.middle
        and recut.tilt == net.tilt
        and recut.pitch == net.pitch + if plays(was, i) { steps } else { 0 }
    }
}

// The harm that an edit must never do: hang a net across the way that any olive has come.
pub proof fn no_earlier_arc_is_blocked(
  before: Score,
  after: Score,
  branch: Size,
  settled: Size,
  parting: Int,
) {
  require branch < before.flights.size
  require keeps_the_rest(before, after, branch, settled, parting)
  claim every other, was in before.flights {
    every step in 1..was.path.size {
      every net in after.grove.nets {
        (other == branch and step > parting)
          or is_clear(was.path[step - 1], was.path[step], [net.cord()])
      }
    }
  }
}
