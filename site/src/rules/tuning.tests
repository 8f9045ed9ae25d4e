fn first_octave(hour: Hour) -> Text {
  pitches: List<Pitch> = [0, 1, 2, 3, 4, 5]
  pitches.map(pitch => hour.note_name(pitch)).join(" ")
}

test "each hour has its own scale" {
  expect first_octave(:morning) == "C3 D3 E3 G3 A3 C4"
  expect first_octave(:dusk) == "D3 F3 G3 A3 C4 D4"
  expect first_octave(:night) == "A2 B2 C3 E3 F3 A3"
}

test "nets are at concert pitch" {
  expect Hour.morning.hertz(9) == 440.0
  expect Hour.morning.hertz(5).is_near(261.63, 0.01)
  expect Hour.night.hertz(0) == 110.0
}

test "a shorter net has a higher frequency" (hour: Hour, one: Pitch, other: Pitch) {
  expect (length_of(one) < length_of(other)) == (hour.hertz(one) > hour.hertz(other))
}

// Reads a name such as "B♭3" as a musician would.
fn semitones_above_a4(name: Str) -> Int {
  letter = "C D EF G A B".find(name[0]) else panic("that isn't a note")
  accidental = if name.contains("♯") { 1 } else if name.contains("♭") { -1 } else { 0 }
  octave = Int(name[name.size - 1] - '0')
  (octave - 4) * 12 + letter + accidental - 9
}

test "every net has the frequency that its name says" {
  hour = Hour.all[each(0..Hour.all.size)]
  pitch: Pitch = each(0..=highest_pitch)
  semitones = 12.0 * (hour.hertz(pitch) / 440.0).log2()
  expect semitones.is_near(F64(semitones_above_a4(hour.note_name(pitch))), 0.001)
}
