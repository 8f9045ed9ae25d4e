// An olive's free fall, worked out by formula, so that a search needn't take it step by step.
import ./flight { Flight, is_gone }
import ./geometry { Point, Segment, pixel }
import ./grove { is_in_grove, terrace_levels }
import ./olive { Olive, gravity }

// The next `steps` strides of an olive that nothing stops.
pub data Arc { olive: Olive, steps: Int }

// The fall that ends when the olive is gone.
pub fn last_arc(olive: Olive) -> Arc {
  var falling = copy olive, steps = 0
  while not is_gone(falling.at) {
    falling.fall()
    steps += 1
  }

  Arc { olive, steps }
}

// The arc that leads to each bounce, with the stride that its net cut short, and then the last arc.
pub fn arcs_of(flight: Flight) -> List<Arc> {
  var arcs = List<Arc>(), olive = Olive { at: flight.path[0] }, start = 0
  for bounce in flight.bounces {
    arcs.push(Arc { olive, steps: bounce.step + 1 - start })
    olive = bounce.olive
    start = bounce.step + 1
  }

  arcs.push(Arc { olive, steps: flight.path.size - 1 - start })
  arcs
}

fn Arc.x_at(self, step: Int) -> Int { @olive.at.x + step * @olive.velocity.x }

fn Arc.y_at(self, step: Int) -> Int {
  @olive.at.y + step * @olive.velocity.y + gravity * step * (step - 1) / 2
}

pub fn Arc.olive_at(self, step: Int) -> Olive {
  Olive {
    at: Point { x: @x_at(step), y: @y_at(step) },
    velocity: Point { x: @olive.velocity.x, y: @olive.velocity.y + gravity * step },
  }
}

pub fn Arc.end(self) -> Olive { @olive_at(@steps) }

// Whether the olive gets to the arc's end, and a net could be hung there.
pub fn Arc.stays_aloft(self) -> Bool {
  end = @end().at
  is_above_terraces = max(@olive.at.y, end.y) < terrace_levels[0] * pixel
  is_in_grove(end) and (is_above_terraces or last_arc(@olive).steps > @steps)
}

pub fn Arc.touches(self, cord: Segment) -> Bool { @steps > 0 and @touches_between(cord, 0, @steps) }

// Halves the arc until each part is clear of the cord's box, or is one stride.
fn Arc.touches_between(self, cord: Segment, from: Int, to: Int) -> Bool {
  (first_x, last_x) = (@x_at(from), @x_at(to))
  if max(first_x, last_x) < min(cord.from.x, cord.to.x) { return false }
  if min(first_x, last_x) > max(cord.from.x, cord.to.x) { return false }
  if max(@y_at(from), @y_at(to)) < min(cord.from.y, cord.to.y) { return false }
  summit = (-@olive.velocity.y).ceil_div(gravity).clamp(from, to)
  if @y_at(summit) > max(cord.from.y, cord.to.y) { return false }
  if to == from + 1 { return cord.touches(@olive_at(from).stride()) }

  middle = (from + to) / 2
  @touches_between(cord, from, middle) or @touches_between(cord, middle, to)
}
