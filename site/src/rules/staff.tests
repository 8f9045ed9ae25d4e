test "a melody of a few steps fills its lane" {
  pitches: List<Pitch> = [7, 8, 10, 9, 8, 6]
  spots = List.filled_by(6, i => Spot { step: i * 16, pitch: pitches[i] })
  expect height_for(spots) == 65 and tops_within(spots, 65) == [33, 22, 0, 11, 22, 44]
}

test "an empty lane and a flat one have the least height" {
  expect height_for([]) == 65 and tops_within([], 65).is_empty()
  expect tops_within([Spot { step: 0, pitch: 15 }], 65) == [22]
}

test "a fading note takes no room" {
  spots = [Spot { step: 0, pitch: 5, is_fading: true }, Spot { step: 4, pitch: 5 }]
  expect tops_within(spots, 65) == [22, 22]
}

test "no note hides another, and a higher one is clearly higher" (notes: List<(u8, Pitch)>) {
  spots = notes.map(((step, pitch)) => Spot { step, pitch })
  height = height_for(spots)
  tops = tops_within(spots, height)
  for i, one in spots {
    expect 0 <= tops[i] <= height - 21
    for j, other in spots {
      if one.pitch > other.pitch { expect tops[j] - tops[i] >= 6 * (one.pitch - other.pitch) }
      if i != j and (one.step - other.step).abs() < 16 { expect (tops[i] - tops[j]).abs() >= 21 }
    }
  }

  // In a lane that's too low, they still stay inside it.
  expect tops_within(spots, 65).all(top => 0 <= top <= 44)
}
