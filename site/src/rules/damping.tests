fn note_at(step: Int) -> Note {
  Note { branch: 0, bounce: 0, drop: 0, age: step, net: 0, pitch: 0, force: 0 }
}

test "a note is damped when the 24th after it starts, even in a later loop" (steps: List<u16>) {
  damped_notes = with_damping(steps.map(step => note_at(step)))
  starts = List
    .filled_by(25, lap => lap)
    .flat_map(lap => steps.map(step => Int(step) % 512 + lap * 512))
    .sorted()
  expect damped_notes.size == steps.size
  for i, damped in damped_notes {
    expect (damped.note.step(), damped.ringing) == (starts[i], starts[i + 24] - starts[i])
  }
}

test "of thirty notes that start together, the last 24 ring on" {
  expect with_damping(List.filled(30, note_at(7))).map(damped => damped.ringing)
    == List.filled(6, 0) + List.filled(24, 512)
}
