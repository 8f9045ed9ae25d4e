// How long each note may ring. If all of a crowd rang on, the sound couldn't be made in time.
import ./meter { steps_per_loop }
import ./score { Note }

// A note is damped as soon as this many more have started.
const most_ringing = 24

// `ringing` is the number of steps from the note's start until it's damped.
pub data DampedNote { note: Note, ringing: Int }

// The loop's notes, in the order that they start.
pub fn with_damping(notes: [Note]) -> List<DampedNote> {
  // However crowded they are, no note is left out or changed.
  claim is_permutation(result.map(damped => damped.note), notes)

  // A note is never damped before it starts, and outside a crowd it has a whole loop to ring.
  claim every damped in result { damped.ringing >= 0 }
  claim if notes.size <= most_ringing {
    every damped in result { damped.ringing >= steps_per_loop }
  }

  ordered = notes.sorted_by(note => note.step())
  List.filled_by(ordered.size, i => DampedNote {
    note: ordered[i],
    ringing: ringing_of(ordered, i),
  })
}

fn ringing_of(ordered: [Note], index: Size) -> Int {
  later = index + most_ringing
  later / ordered.size * steps_per_loop
    + ordered[later % ordered.size].step()
    - ordered[index].step()
}
