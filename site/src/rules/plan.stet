// A plan for a branch's tune, and the check that a grove plays it and disturbs nothing else.
import ./flight { Flight }
import ./geometry { Point }
import ./grove { Grove, Net }
import ./olive { Olive }
import ./promises { is_later_net, keeps_flight, keeps_start, keeps_the_rest }
import ./rehanging { rehang }
import ./score { Score }

// A bounce that has to happen, on this step and this net. Its place and force are only wishes.
pub data Cue { step: Int, net: Size, at: Point, force: Int }

pub data Plan {
  // The grove with just the note's own net edited.
  grove: Grove,
  // Whether each of its nets may be slid and tilted.
  may_move: List<Bool>,
  branch: Size,
  // There's one for each bounce of the new flight.
  cues: List<Cue>,
  // This many bounces stay exactly as they are.
  settled: Size,
  // Whether the next bounce's net may only be tilted.
  is_pivoted: Bool = false,
  // The olive's path stays as it is up to this step.
  parting: Int,
}

// A plan to play the tune as it is, in which the nets may move from this bounce on.
pub fn plan_from(score: Score, branch: Size, settled: Size, parting: Int) -> Plan {
  Plan {
    grove: score.grove,
    may_move: List.filled_by(score.grove.nets.size, net => may_rehang(score, branch, settled, net)),
    branch,
    cues: score.flights[branch].bounces.map(it => Cue {
      step: it.step,
      net: it.net,
      at: it.olive.at,
      force: it.force,
    }),
    settled,
    parting,
  }
}

fn may_rehang(score: Score, branch: Size, settled: Size, net: Size) -> Bool {
  require settled <= score.flights[branch].bounces.size
  claim result == is_later_net(score, branch, settled, net)

  for other, flight in score.flights {
    if other != branch and flight.bounces.any(bounce => bounce.net == net) { return false }
  }

  score.flights[branch].bounces.find_where(bounce => bounce.net == net) is some(first)
    and first >= settled
}

pub spec fn fulfills(after: Score, plan: Plan, before: Score) -> Bool {
  bounces = after.flights[plan.branch].bounces
  keeps_the_rest(before, after, plan.branch, plan.settled, plan.parting)
    and bounces.size == plan.cues.size
    and (every i, cue in plan.cues { bounces[i].step == cue.step and bounces[i].net == cue.net })
    and after.grove.nets.size == plan.grove.nets.size
    and every i, was in plan.grove.nets {
      after.grove.nets[i].pitch == was.pitch
        and (after.grove.nets[i] == was or plan.may_move.get(i) == true)
    }
}

// A score that plays the plan, or none if no way is found.
pub fn carry_out(score: Score, plan: Plan, breadth: Size) -> Score? {
  claim if result is some(after) { after.grove.is_valid() and fulfills(after, plan, score) }

  // The smallest change is to leave the other nets alone, so that's taken unless it crosses one.
  plain = checked(score, plan, plan.grove.nets)
  if plain is not none and crossings(plan.grove.nets) <= crossings(score.grove.nets) {
    return plain
  }

  nets = rehang(score, plan, breadth) else return plain
  if plain is not none and crossings(plan.grove.nets) <= crossings(nets) { return plain }
  checked(score, plan, nets) else plain
}

// Flies every olive again, so a slip in the search can miss a way, but can't spoil a tune.
pub fn checked(score: Score, plan: Plan, nets: [Net]) -> Score? {
  claim if result is some(after) { after.grove.is_valid() and fulfills(after, plan, score) }

  // It raises no false alarm.
  claim every after: Score {
    if plan.branch < score.flights.size
        and after.grove == Grove { ..score.grove, nets }
        and after.grove.is_valid()
        and fulfills(after, plan, score) {
      result is some(found) and found.grove == after.grove
    }
  }

  if not moves_only_what_may_move(plan, nets) { return none }
  tried = Score(Grove { ..score.grove, nets })
  is_faithful = tried.grove.is_valid()
    and follows_cues(tried.flights[plan.branch], plan.cues)
    and starts_alike(score, tried, plan.branch, plan.settled, plan.parting)
    and others_fly_alike(score, tried, plan.branch)
  if is_faithful { tried } else { none }
}

fn moves_only_what_may_move(plan: Plan, nets: [Net]) -> Bool {
  claim result
    == (nets.size == plan.grove.nets.size and every i, was in plan.grove.nets {
      nets[i].pitch == was.pitch and (nets[i] == was or plan.may_move.get(i) == true)
    })

  if nets.size != plan.grove.nets.size { return false }
  for i, was in plan.grove.nets {
    if nets[i].pitch != was.pitch or (nets[i] != was and not plan.may_move[i]) { return false }
  }

  true
}

fn follows_cues(flight: Flight, cues: [Cue]) -> Bool {
  claim result
    == (flight.bounces.size == cues.size and every i, cue in cues {
      flight.bounces[i].step == cue.step and flight.bounces[i].net == cue.net
    })

  if flight.bounces.size != cues.size { return false }
  for i, bounce in flight.bounces {
    if bounce.step != cues[i].step or bounce.net != cues[i].net { return false }
  }

  true
}

// A bounce with its net, and not the net's position, which changes if another is taken down.
pub data Impact { step: Int, net: Net, force: Int, olive: Olive }

pub fn impacts(score: Score, branch: Size) -> List<Impact> {
  score.flights[branch].bounces.map(it => Impact {
    step: it.step,
    net: score.grove.nets[it.net],
    force: it.force,
    olive: it.olive,
  })
}

fn starts_alike(before: Score, after: Score, branch: Size, settled: Size, parting: Int) -> Bool {
  claim result == keeps_start(before, after, branch, settled, parting)

  (was, now) = (before.flights[branch].path, after.flights[branch].path)
  impacts(after, branch)[..settled] == impacts(before, branch)[..settled]
    and parting < now.size
    and now[..parting + 1] == was[..parting + 1]
}

fn others_fly_alike(before: Score, after: Score, branch: Size) -> Bool {
  require before.flights.size == after.flights.size
  claim result == every other in 0..before.flights.size {
    other == branch or keeps_flight(before, after, other)
  }

  for other, was in before.flights {
    if other == branch { continue }
    if after.flights[other].path != was.path { return false }
    if impacts(after, other) != impacts(before, other) { return false }
  }

  true
}

// How many pairs of nets cross.
pub fn crossings(nets: [Net]) -> Int {
  cords = nets.map(net => net.cord())
  var pairs = 0
  for i, cord in cords { pairs += cords[..i].count(other => other.touches(cord)) }
  pairs
}
