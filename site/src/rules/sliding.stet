// The search for places at which a branch's recut nets play its old tune, with no net tilted.
//
// The tilts and the steps of the bounces settle the olive's whole path, so each net can be placed
// by itself, however often it's struck. Nothing here is proved, since plan.stet checks what's
// found.
import ./arcs { Arc, arcs_of, last_arc }
import ./flight { is_gone }
import ./geometry { Point, Segment, pixel }
import ./grove { Net }
import ./olive { Olive }
import ./plan { Plan }
import ./rehanging { arc_to, knot_room }
import ./score { Score }

// No net may touch an arc, and each stride must touch only the net whose position it's paired with.
data Course { arcs: List<Arc>, strides: List<(Segment, Size)> }

// Returns all of the grove's nets. One is only moved if it wouldn't do where it is.
pub fn slide_nets(score: Score, plan: Plan) -> List<Net>? {
  course = course_of(score, plan)
  var nets = plan.grove.nets
  for index, net in plan.grove.nets {
    if plan.may_move[index] and not course.suits(net, index) {
      nets[index] = try best_place(course, nets, index)
    }
  }

  nets
}

fn course_of(score: Score, plan: Plan) -> Course {
  path = score.flights[plan.branch].path
  var course = Course { arcs: [], strides: [] }, olive = Olive { at: path[0] }
  for bounce, cue in plan.cues {
    arc = arc_to(olive, plan.cues, bounce)
    olive = arc.end()
    course.arcs.push(arc)
    course.strides.push((olive.stride(), cue.net))
    _ = olive.rebound(plan.grove.nets[cue.net].cord())
  }

  // An olive that a net kept is out of bounces, so it can touch another without a sound.
  if is_gone(path[path.size - 1]) { course.arcs.push(last_arc(olive)) }
  for other, flight in score.flights {
    if other != plan.branch { course.arcs.append(arcs_of(flight)) }
  }

  course
}

fn Course.suits(self, net: Net, index: Size) -> Bool {
  cord = net.cord()
  @strides.all(((stride, struck)) => cord.touches(stride) == (struck == index))
    and net.is_in_grove()
    and not @arcs.any(arc => arc.touches(cord))
}

// The nearest place that crosses the fewest nets, and isn't struck at a knot unless it has to be.
fn best_place(course: Course, nets: [Net], index: Size) -> Net? {
  net = nets[index]
  strides = course.strides.filter(it => it.1 == index).map(it => it.0)
  var others = nets.map(it => it.cord())
  direction = others.remove(index).span()
  reach = direction.length() / 2 - knot_room
  slides_of(net, strides)
    .filter(place => course.suits(place, index))
    .min_by(
      place => (
        others.count(other => other.touches(place.cord())),
        strides.any(stride => stride.middle().minus(place.middle).along(direction).abs() > reach),
        place.middle.minus(net.middle).length(),
      )
    )
}

// Each pixel along the net's own line, and along the line beside it that best cuts every stride.
// A recut cord's ends are rounded afresh, so the olive may have strayed a little from its old path.
fn slides_of(net: Net, strides: [Segment]) -> List<Net> {
  direction = net.cord().span()
  across = Point { x: direction.y, y: -direction.x }
  var low = Int.min_value(), high = Int.max_value()
  for stride in strides {
    (from, to) =
      (stride.from.minus(net.middle).along(across), stride.to.minus(net.middle).along(across))
    low = max(low, min(from, to))
    high = min(high, max(from, to))
  }

  struck = strides[0].middle().minus(net.middle).along(direction) / pixel
  reach = direction.length() / 2 / pixel
  var places = List<Net>()
  for start in [net.middle, net.middle.plus(across.with_length((low + high) / 2))] {
    for slide in struck - reach..=struck + reach {
      places.push(Net { ..net, middle: start.plus(direction.with_length(slide * pixel)) })
    }
  }

  places
}
