// All that the player has made. Every path and every note is worked out from this.
import json { Json }
import ./geometry { Point, Segment, pixel }
import ./meter { Interval, LoopTick, Tempo, steps_per_tick }
import ./tuning { Hour, Pitch, length_of }

// These are in pixels.
pub const width = 1080
pub const height = 600
pub const terrace_width = 180
pub const terrace_levels: List<Int> = [470, 492, 514, 536, 558, 578]

pub const most_nets = 32
pub const most_branches = 4

// The first and last terraces go on past the edges.
pub fn ground_at(x: Int) -> Int {
  terrace_levels[(x / (terrace_width * pixel)).clamp(0, terrace_levels.size - 1)] * pixel
}

pub fn is_in_grove(point: Point) -> Bool {
  0 <= point.x <= width * pixel and 0 <= point.y < ground_at(point.x)
}

// Degrees clockwise from level.
pub type Tilt = Int where -90 <= it <= 90

pub data Net { middle: Point, pitch: Pitch, tilt: Tilt }

// The taut edge that olives bounce on, from left to right.
pub fn Net.cord(self) -> Segment {
  reach = F64(length_of(@pitch) * pixel / 2)
  angle = F64(@tilt).to_radians()
  half = Point { x: rounded(reach * angle.cos()), y: rounded(reach * angle.sin()) }
  Segment { from: @middle.minus(half), to: @middle.plus(half) }
}

fn rounded(number: F64) -> Int { number.round().to_int_clamped() }

// The middle is tested first, since a net from a link could be too far away to work out its cord.
pub fn Net.is_in_grove(self) -> Bool {
  is_in_grove(@middle) and is_in_grove(@cord().from) and is_in_grove(@cord().to)
}

// Each kind of olive strikes a net with its own tone, though the net alone sets the pitch.
pub table Variety | label: Str  | sound: Str {
  kalamata        | "Kalamata"  | "harp"
  picual          | "Picual"    | "marimba"
  arbequina       | "Arbequina" | "bell"
  cerignola       | "Cerignola" | "kalimba"
}

// Where a branch's tip can be, in pixels.
const leftmost_tip = 40
const rightmost_tip = 1040
const highest_tip = 50
const lowest_tip = 200

pub type TipX = Int where leftmost_tip <= it <= rightmost_tip
pub type TipY = Int where highest_tip <= it <= lowest_tip

pub data Branch {
  x: TipX,
  y: TipY,
  variety: Variety,
  interval: Interval = :four_beats,
  // One of the ticks on which an olive drops. The interval gives the others.
  drop_tick: LoopTick = 0,
}

pub fn Branch.tip(self) -> Point { geometry.pixels(@x, @y) }

pub fn Branch.move_by(edit self, shift: Point) {
  @x = (@x + shift.x / pixel).clamp(leftmost_tip, rightmost_tip)
  @y = (@y + shift.y / pixel).clamp(highest_tip, lowest_tip)
}

// The step at which the loop's first olive drops.
pub fn Branch.first_drop(self) -> Int { @drop_tick % @interval.ticks * steps_per_tick }

pub data Grove { branches: List<Branch>, nets: List<Net>, hour: Hour = :morning, tempo: Tempo = 96 }

pub Grove is Json

// The grove at a fixed tempo, for whatever doesn't depend on that.
pub fn Grove.untimed(self) -> Grove { Grove { branches: @branches, nets: @nets, hour: @hour } }

// Whether the page could have made this grove, which is asked of any that comes from outside.
pub fn Grove.is_valid(self) -> Bool {
  1 <= @branches.size <= most_branches
    and @nets.size <= most_nets
    and @nets.all(net => net.is_in_grove())
}

pub fn read_grove(text: Str) -> Grove? {
  claim if result is some(found) { found.is_valid() }

  found = try json.try_decode<Grove>(text)
  if found.is_valid() { found } else { none }
}
