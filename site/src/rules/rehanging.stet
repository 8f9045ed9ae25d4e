// The search for places and tilts at which a branch's nets play a planned tune.
//
// An olive turns round where it is, so the steps of its bounces and the tilts of their nets settle
// its whole path. The search goes bounce by bounce. It tries many tilts on each of the cheapest
// ways so far, and slides the net along its own line until it's clear of the arcs. Nothing here is
// proved, since plan.stet checks what's found.
import ./arcs { Arc, arcs_of, last_arc }
import ./geometry { Point, Segment, pixel }
import ./grove { Net, Tilt }
import ./olive { Olive }
import ./plan { Cue, Plan }
import ./score { Score }
import ./tuning { length_of }

// How many ways are kept after each bounce, unless the caller can only wait for fewer.
pub const full_breadth = 16

// A cost is the length of a slide that would be as bad.
const cost_of_a_change: Int = 20 * pixel
const cost_per_degree: Int = 2 * pixel
const cost_of_crowding: Int = 150 * pixel
const cost_of_a_crossing: Int = 1000 * pixel

// A note's loudness follows the force of its bounce, so that should stay much the same.
const cost_per_force: Int = pixel / 4

// Further than this from a net's old tilt, only every few degrees are tried, unless the olive has
// to be aimed at a net that can't move.
const fine_degrees = 20
const coarse_degrees = 5

// A strike on the very end of a net looks like a miss.
pub const knot_room: Int = 8 * pixel

// A cord that's nearer than this to another is drawn through its bag.
const elbow_room: Int = 16 * pixel

// One way to play the first few notes.
data Way {
  nets: List<Net>,
  // This is none for a net that's still to be hung.
  cords: List<Segment?>,
  // No net may be hung across these.
  arcs: List<Arc>,
  // This ends where the next bounce is due.
  approach: Arc,
  cost: Int = 0,
  crossings: Int = 0,
}

// A tilt for the next net of the way that has this position.
data Turn { way: Size, tilt: Tilt, leaving: Olive, cost: Int, outlook: Int }

// Returns all of the grove's nets. `breadth` is how many ways are kept after each bounce.
pub fn rehang(score: Score, plan: Plan, breadth: Size) -> List<Net>? {
  var ways: List<Way> = [try first_way(score, plan)]
  for bounce in plan.settled..plan.cues.size { ways = extend_ways(ways, plan, bounce, breadth) }
  ways.first()?.nets
}

fn first_way(score: Score, plan: Plan) -> Way? {
  var arcs = arcs_of(score.flights[plan.branch])
  olive = copy arcs[plan.settled].olive
  arcs.truncate(plan.settled)
  for other, flight in score.flights {
    if other != plan.branch { arcs.append(arcs_of(flight)) }
  }

  var cords = List<Segment?>()
  for i, net in plan.grove.nets {
    cords.push(if plan.may_move[i] { none } else { net.cord() })
  }

  approach = try open_arc(olive, plan.cues, plan.settled, cords)
  Way { nets: plan.grove.nets, cords, arcs, approach }
}

// The arc to this bounce, or to the ground if it's past the last. It's none if anything is in the
// way.
fn open_arc(olive: Olive, cues: [Cue], bounce: Size, cords: [Segment?]) -> Arc? {
  arc = if bounce < cues.size { arc_to(olive, cues, bounce) } else { last_arc(olive) }
  if bounce < cues.size and (arc.steps < 0 or not arc.stays_aloft()) { return none }
  if cords.any(hung => hung is some(cord) and arc.touches(cord)) { none } else { arc }
}

pub fn arc_to(olive: Olive, cues: [Cue], bounce: Size) -> Arc {
  start = if bounce == 0 { 0 } else { cues[bounce - 1].step + 1 }
  Arc { olive, steps: cues[bounce].step - start }
}

// The cheapest ways to play one more note, in order of cost.
fn extend_ways(ways: [Way], plan: Plan, bounce: Size, breadth: Size) -> List<Way> {
  var extended = List<Way>(), headings = Set<(Int, Int, Int, Int)>()
  for turn in turns_of(ways, plan, bounce).sorted_by(it => it.outlook) {
    // Ways that are nearly alike would all meet the same obstacle further on.
    heading = roughly(turn.leaving)
    if headings.has(heading) { continue }
    way = take_turn(ways[turn.way], turn, plan, bounce) else continue
    if way.crossings == ways[turn.way].crossings { headings.add(heading) }
    extended.push(way)
    if headings.size == breadth or extended.size == 4 * breadth { break }
  }

  extended.sort_by(way => way.crossings)
  extended.truncate(breadth)
  extended.sort_by(way => way.cost)
  extended
}

fn roughly(olive: Olive) -> (Int, Int, Int, Int) {
  Olive { at, velocity } = olive
  (at.x / (24 * pixel), at.y / (24 * pixel), velocity.x.floor_div(16), velocity.y.floor_div(16))
}

fn turns_of(ways: [Way], plan: Plan, bounce: Size) -> List<Turn> {
  cue = plan.cues[bounce]
  net = plan.grove.nets[cue.net]
  var turns = List<Turn>()
  for tilt in -90..=90 {
    degrees = degrees_between(tilt, net.tilt)
    is_skipped = degrees > fine_degrees and degrees % coarse_degrees != 0
    cord = Net { ..net, tilt }.cord()
    for position, way in ways {
      if way.cords[cue.net] is not none {
        if tilt != way.nets[cue.net].tilt { continue }
      } else if is_skipped and not is_hung(way, plan.cues.get(bounce + 1)) {
        continue
      }

      var leaving = way.approach.end()
      force = leaving.rebound(cord)
      cost = way.cost + degrees * cost_per_degree + (force - cue.force).abs() * cost_per_force

      // This net has to go where the olive is, and the next wherever this tilt sends it.
      var outlook = cost + leaving.at.minus(cue.at).length()
      if plan.cues.get(bounce + 1) is some(next) {
        arrival = arc_to(leaving, plan.cues, bounce + 1).end()
        if way.cords[next.net] is some(hung) and not hung.touches(arrival.stride()) { continue }
        outlook += arrival.at.minus(next.at).length()
      }

      turns.push(Turn { way: position, tilt, leaving, cost, outlook })
    }
  }

  turns
}

fn is_hung(way: Way, cue: Cue?) -> Bool { cue is some(it) and way.cords[it.net] is not none }

fn degrees_between(one: Tilt, other: Tilt) -> Int {
  min((one - other).abs(), 180 - (one - other).abs())
}

fn take_turn(way: Way, turn: Turn, plan: Plan, bounce: Size) -> Way? {
  index = plan.cues[bounce].net
  stride = way.approach.end().stride()
  for i, hung in way.cords {
    if hung is some(cord) and cord.touches(stride) != (i == index) { return none }
  }

  onward = try open_arc(turn.leaving, plan.cues, bounce + 1, way.cords)
  (net, cost, crossings) = if way.cords[index] is none {
    places = if plan.is_pivoted and bounce == plan.settled {
      pivots_for(way.nets[index], turn.tilt, stride)
    } else {
      places_on_stride(way.nets[index], turn.tilt, stride)
    }

    try cheapest_place(way, index, places, onward)
  } else {
    (way.nets[index], 0, 0)
  }

  var next = Way {
    ..way,
    approach: onward,
    cost: turn.cost + cost,
    crossings: way.crossings + crossings,
  }

  next.nets[index] = net
  next.cords[index] = net.cord()
  next.arcs.push(Arc { ..way.approach, steps: way.approach.steps + 1 })
  next
}

// The net where it is, as near to there as the stride allows, and then struck all along its length.
fn places_on_stride(net: Net, tilt: Tilt, stride: Segment) -> List<Net> {
  tilted = Net { ..net, tilt }
  direction = tilted.cord().span()
  reach = length_of(net.pitch) * pixel / 2 - knot_room
  nearest = net.middle.minus(stride.middle()).along(direction).clamp(-reach, reach)
  var places: List<Net> = [tilted]
  for offset in [nearest, 0, -reach / 2, reach / 2, -reach, reach] {
    places.push(Net { ..tilted, middle: stride.middle().plus(direction.with_length(offset)) })
  }

  places
}

// The net turned about its middle, and about the point that's struck.
fn pivots_for(net: Net, tilt: Tilt, stride: Segment) -> List<Net> {
  tilted = Net { ..net, tilt }
  offset = net.middle.minus(stride.middle()).along(net.cord().span())
  [tilted, Net { ..tilted, middle: stride.middle().plus(tilted.cord().span().with_length(offset)) }]
}

// The place, its cost and how many nets it crosses.
fn cheapest_place(way: Way, index: Size, places: [Net], onward: Arc) -> (Net, Int, Int)? {
  (was, stride) = (way.nets[index], way.approach.end().stride())
  var best: (Net, Int, Int)? = none
  for net in places {
    off_center = net.middle.minus(stride.from).length()
    slide = net.middle.minus(was.middle).length()
    least_cost = if net == was { 0 } else { cost_of_a_change + slide + off_center }
    if best is some(it) and it.1 <= least_cost { continue }

    cord = net.cord()
    if not cord.touches(stride) or way.approach.touches(cord) or onward.touches(cord) { continue }
    if way.arcs.any(arc => arc.touches(cord)) or not net.is_in_grove() { continue }
    crossings = way.cords.count(hung => hung is some(other) and other.touches(cord))
    fence = fence_round(cord)
    neighbors =
      way.cords.count(hung => hung is some(other) and fence.any(side => other.touches(side)))
    cost = least_cost + crossings * cost_of_a_crossing + neighbors * cost_of_crowding
    if best is some(it) and it.1 <= cost { continue }
    best = (net, cost, crossings)
  }

  best
}

fn fence_round(cord: Segment) -> [Segment; 4] {
  out = Point { x: cord.span().y, y: -cord.span().x }.with_length(elbow_room)
  above = Segment { from: cord.from.plus(out), to: cord.to.plus(out) }
  below = Segment { from: cord.from.minus(out), to: cord.to.minus(out) }
  [
    above,
    below,
    Segment { from: above.from, to: below.from },
    Segment { from: above.to, to: below.to },
  ]
}
