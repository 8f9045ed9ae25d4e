// How long a net is, and what it sounds like.

pub const highest_pitch = 15

// A place in a five-note scale that runs for three octaves. A net is always cut to one of these,
// so two nets sound alike only if they're equally long.
pub type Pitch = Int where 0 <= it <= highest_pitch

// Lengths are in the picture's pixels.
const longest_net = 190
const length_per_pitch = 10

pub fn length_of(pitch: Pitch) -> Int { longest_net - pitch * length_per_pitch }

// The pitch of the net that's nearest to this length.
pub fn pitch_for(length: Size) -> Pitch {
  claim every other: Pitch {
    (length_of(result) - length).abs() <= (length_of(other) - length).abs()
  }

  ((longest_net - length + length_per_pitch / 2) / length_per_pitch).clamp(0, highest_pitch)
}

// The time of day chooses the scale. `root` is a MIDI key, and `scale` counts semitones from it.
pub table Hour | label: Str | root: Int | scale: [Int; 5] {
  morning      | "Morning"  | 48        | [0, 2, 4, 7, 9]
  dusk         | "Dusk"     | 50        | [0, 3, 5, 7, 10]
  night        | "Night"    | 45        | [0, 2, 3, 7, 8]
}

// The MIDI key that a net sounds, where 60 is middle C.
pub fn Hour.key(self, pitch: Pitch) -> Int { @root + pitch / 5 * 12 + @scale[pitch % 5] }

pub proof fn shorter_nets_sound_higher(hour: Hour, one: Pitch, other: Pitch) {
  claim (length_of(one) < length_of(other)) == (hour.key(one) > hour.key(other))
}

const letters: List<Text> = ["C", "C♯", "D", "E♭", "E", "F", "F♯", "G", "A♭", "A", "B♭", "B"]

// A name such as "C4".
pub fn Hour.note_name(self, pitch: Pitch) -> Text {
  key = @key(pitch)
  "{letters[key % 12]}{key / 12 - 1}"
}

pub fn Hour.hertz(self, pitch: Pitch) -> F64 { 440.0 * (F64(@key(pitch) - 69) / 12.0).exp2() }
