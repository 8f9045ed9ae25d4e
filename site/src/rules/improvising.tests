import ./score { Score }

test "an improvised grove plays all its notes on ticks" {
  score = Score(improvise(each(0..8)) else panic("nothing was planted"))
  expect score.notes().size == 11 and score.notes().all(note => note.is_on_tick())
}
