// A grove as music: the notes of its loop, and where its olives are at any moment.
import ./flight { Bounce, Flight, flights_in }
import ./geometry { Point }
import ./grove { Branch, Grove, Variety }
import ./meter { beats_per_loop, steps_per_beat, steps_per_loop, steps_per_tick }
import ./pace { next_sounding }
import ./tuning { Pitch }

// No other file can change a score, so its flights are never out of date, and they stay the same
// until a new score is made from an edited grove.
pub type Score { pub readonly grove: Grove, pub readonly flights: List<Flight> }
  claim @flights == flights_in(@grove)
  claim @flights.size == @grove.branches.size
  claim every flight in @flights {
    every bounce in flight.bounces { bounce.net < @grove.nets.size }
  }

pub fn Score.new(grove: Grove) -> Score {
  claim result.grove == grove

  Score { grove, flights: flights_in(grove) }
}

// One bounce of the olive that dropped at step `drop` of the loop. `age` is the number of steps
// from the drop to the bounce.
pub data Note {
  branch: Size,
  bounce: Size,
  drop: Int,
  age: Int,
  net: Size,
  pitch: Pitch,
  force: Int,
}

// Where it sounds in the loop. A long flight runs over the end, and on into the start.
pub fn Note.step(self) -> Int { (@drop + @age).floor_mod(steps_per_loop) }

pub fn Note.is_on_tick(self) -> Bool { @step() % steps_per_tick == 0 }

// The steps of the loop at which a branch lets an olive go.
pub fn drops_of(branch: Branch) -> List<Int> {
  claim every drop in result { 0 <= drop < steps_per_loop and drops_at(branch, drop) }
  claim every step in 0..steps_per_loop {
    if drops_at(branch, step) { result[step / branch.interval.steps()] == step }
  }

  claim every i in 1..result.size { result[i - 1] < result[i] }

  gap = branch.interval.steps()
  List.filled_by(steps_per_loop / gap, i => branch.first_drop() + i * gap)
}

pub fn Score.note(self, branch: Size, bounce: Size, drop: Int) -> Note {
  Bounce { step, net, force, .. } = @flights[branch].bounces[bounce]
  Note { branch, bounce, drop, age: step, net, pitch: @grove.nets[net].pitch, force }
}

// A branch's notes, olive by olive.
pub fn Score.notes_of(self, branch: Size) -> List<Note> {
  claim every note in result { note.branch == branch and @plays(note) }
  claim @has_every_note(result, branch)

  count = @flights[branch].bounces.size
  drops_of(@grove.branches[branch])
    .flat_map(drop => List.filled_by(count, i => @note(branch, i, drop)))
}

pub fn Score.notes(self) -> List<Note> {
  // Each note is a real bounce, and each bounce of each olive has a note.
  claim every note in result { @plays(note) }
  claim every branch in 0..@flights.size { @has_every_note(result, branch) }

  var notes = List<Note>()
  for branch in 0..@flights.size { notes.append(@notes_of(branch)) }
  notes
}

spec fn Score.plays(self, note: Note) -> Bool {
  opaque

  flight = @flights.get(note.branch) else return false
  bounce = flight.bounces.get(note.bounce) else return false
  drops_at(@grove.branches[note.branch], note.drop)
    and note.age == bounce.step
    and note.net == bounce.net
    and note.pitch == @grove.nets.get(bounce.net)?.pitch
}

spec fn Score.has_every_note(self, notes: [Note], branch: Int) -> Bool {
  every drop in drops_of(@grove.branches[branch]) {
    every bounce in 0..@flights[branch].bounces.size {
      any note in notes {
        note.branch == branch and note.bounce == bounce and note.drop == drop
      }
    }
  }
}

// The kind of olive that strikes a net. If several do, it's the first branch's.
pub fn Score.player_of(self, net: Size) -> Variety? {
  branch = try @flights.find_where(flight => flight.bounces.any(bounce => bounce.net == net))
  @grove.branches[branch].variety
}

// How many steps ago each of a branch's airborne olives dropped, which is also its place in the
// branch's path. The loop has no beginning, so some are already falling at step 0.
pub fn Score.olive_ages(self, branch: Size, step: Int) -> List<Int> {
  claim every age in result { 0 <= age < @flights[branch].path.size }
  claim every age in result { drops_at(@grove.branches[branch], step - age) }

  // No olive is left out, and none is there twice.
  claim every age in 0..@flights[branch].path.size {
    if drops_at(@grove.branches[branch], step - age) { result.has(age) }
  }

  claim every i in 1..result.size { result[i - 1] < result[i] }

  source = @grove.branches[branch]
  var ages = List<Int>()
  var age = (step - source.first_drop()).floor_mod(source.interval.steps())
  while age < @flights[branch].path.size {
    invariant drops_at(source, step - age)
    invariant every younger in 0..age {
      if drops_at(source, step - younger) { ages.has(younger) }
    }

    ages.push(age)
    age += source.interval.steps()
  }

  ages
}

// What's heard agrees with what's seen.
pub proof fn an_olive_is_there_when_a_note_sounds(score: Score, note: Note, from: Int) {
  require drops_at(score.grove.branches[note.branch], note.drop)
  require 0 <= note.age < score.flights[note.branch].path.size
  claim if next_sounding(note, from) returns step {
    if score.olive_ages(note.branch, step) returns ages { ages.has(note.age) }
  }

  if next_sounding(note, from) returns step {
    drops_repeat_each_loop(score.grove.branches[note.branch], note.drop, step - note.age)
  }
}

proof fn drops_repeat_each_loop(branch: Branch, drop: Int, other: Int) {
  require drops_at(branch, drop) and (other - drop).floor_mod(steps_per_loop) == 0
  claim drops_at(branch, other)
}

pub spec fn drops_at(branch: Branch, step: Int) -> Bool {
  (step - branch.drop_tick * steps_per_tick).floor_mod(branch.interval.ticks * steps_per_tick) == 0
}

// Where an olive is on a tick. If that's a beat, `beat` is its number for the loop's first olive.
pub data Mark { at: Point, heading: Point, beat: Int? }

pub fn Score.marks(self, branch: Size) -> List<Mark> {
  path = @flights[branch].path
  var marks = List<Mark>()
  for age in steps_per_tick..path.size - 1 by steps_per_tick {
    step = @grove.branches[branch].first_drop() + age
    beat: Int? = if step % steps_per_beat == 0 {
      step / steps_per_beat % beats_per_loop + 1
    } else {
      none
    }

    marks.push(Mark { at: path[age], heading: path[age + 1].minus(path[age - 1]), beat })
  }

  marks
}
