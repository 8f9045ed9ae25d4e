// How far down its lane each note goes, so that a melody shows and no note hides another.
import ./meter { steps_per_loop, steps_per_tick }
import ./tuning { Pitch }

// These are in sixteenths of a rem. A rise is the height of one step of the scale.
pub const note_height = 21
const least_rise = 6
const most_rise = 12
const least_height: Int = note_height + 4 * 11

// A note is a tick wide. One that's fading is about to be replaced, so others may cover it.
pub data Spot { step: Int, pitch: Pitch, is_fading: Bool = false }

fn Spot.is_close_to(self, other: Spot) -> Bool {
  gap = (@step - other.step).abs()
  min(gap, steps_per_loop - gap) < steps_per_tick and not @is_fading and not other.is_fading
}

pub fn height_for(spots: [Spot]) -> Int {
  max(depth_of(stack(spots, least_rise)) + note_height, least_height)
}

// The top of each spot. They only overlap if the height is less than `height_for` gives.
pub fn tops_within(spots: [Spot], height: Int) -> List<Int> {
  require height >= note_height

  room = height - note_height
  var tops = List<Int>()
  for rise in reverse 1..=most_rise {
    tops = stack(spots, rise)
    spare = room - depth_of(tops)
    if spare >= 0 { return tops.map(top => top + spare / 2) }
  }

  depth = depth_of(tops)
  tops.map(top => top * room / depth)
}

fn depth_of(tops: [Int]) -> Int { tops.max() else 0 }

// Goes down the scale. Each pitch has one level, and a note that finds it taken goes underneath.
fn stack(spots: [Spot], rise: Int) -> List<Int> {
  pitches = spots.map(spot => spot.pitch)
  (lowest, highest) = (pitches.min() else return [], pitches.max() else return [])
  var tops = List.filled(spots.size, 0), placed = List<(Spot, Int)>(), level = 0
  for pitch in reverse lowest..=highest {
    for spot in spots {
      if spot.pitch != pitch { continue }
      for (higher, top) in placed {
        if higher.is_close_to(spot) { level = max(level, top + note_height) }
      }
    }

    var deepest = level
    for i, spot in spots {
      if spot.pitch != pitch { continue }
      var top = level
      while placed.any(it => it.1 == top and it.0.is_close_to(spot)) { top += note_height }
      tops[i] = top
      placed.push((spot, top))
      deepest = max(deepest, top)
    }

    level = deepest + rise
  }

  tops
}
