import ./meter { Interval, LoopTick }
import ./samples { Placement, grove_with, ramp, tangled_grove }

// Its olives bounce once, 100 steps after they drop.
fn one_bounce(interval: Interval, drop_tick: LoopTick) -> Score {
  var simple = ramp()
  simple.branches[0].interval = interval
  simple.branches[0].drop_tick = drop_tick
  Score(simple)
}

test "each olive plays the bounce again, and the last runs over into the start" {
  expect one_bounce(:two_beats, 3).notes().map(note => note.step()) == [148, 276, 404, 20]
}

test "an olive is at the net whenever a note sounds" (placements: [Placement; 5]) {
  score = Score(tangled_grove(placements))
  for note in score.notes() {
    expect score.olive_ages(note.branch, note.step()).has(note.age)
    cord = score.grove.nets[note.net].cord()
    offset = score.flights[note.branch].path[note.age].minus(cord.from)
    expect cord.span().cross(offset).abs() / cord.span().length() < 7_00
  }
}

test "each olive goes where the one before it went" (
  interval: Interval,
  drop: LoopTick,
  step: u32,
) {
  score = one_bounce(interval, drop)
  expect score.olive_ages(0, Int(step) + interval.steps()) == score.olive_ages(0, step)
}

test "olives are in the air from their drop to their landing" {
  score = Score(grove_with([]))
  expect score.olive_ages(0, 0) == [0] and score.olive_ages(0, 163) == [163]
  expect score.olive_ages(0, 164).is_empty()
  expect one_bounce(:one_beat, 1).olive_ages(0, 20) == [4, 68, 132, 196]
}

test "marks show where the olive is on each tick, and count the beats from the loop's start" {
  marks = one_bounce(:eight_beats, 1).marks(0)
  expect marks[..4].map(mark => mark.at.y) == [103_60, 114_88, 133_84, 160_48]
  expect marks[..7].map(mark => mark.beat else 0) == [0, 0, 2, 0, 0, 0, 3]
}
