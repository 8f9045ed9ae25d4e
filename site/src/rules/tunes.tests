import ./score { Score }

test "each grove that comes with the page plays its tune exactly" {
  (index, tune) = each((0, first_light), (1, harvest_dance), (2, moonlit_press))
  score = Score(presets[index].1)
  expect score.grove.is_valid() and score.flights.size == tune.parts.size
  for branch, part in tune.parts {
    played = score.flights[branch].bounces.map(it => (it.step, Int(score.grove.nets[it.net].pitch)))
    expect played == part.notes.map(((tick, pitch)) => (tick * 16, Int(pitch)))
  }
}

test "a tune that no olive can play isn't planted" {
  late = Part { variety: :picual, interval: :one_beat, drop_tick: 0, notes: [(20, 5)] }
  expect plant(Tune { hour: :dusk, tempo: 90, parts: [late] }, 1) is none
}
