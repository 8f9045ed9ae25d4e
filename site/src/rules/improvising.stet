// Makes up a tune, and plants it.
import random { Rng }
import ./grove { Grove, Variety }
import ./meter { ticks_per_loop }
import ./planting { Part, Tune, plant }
import ./tuning { Hour, Pitch }

const most_tunes = 12

pub fn improvise(seed: Int) -> Grove? {
  claim if result is some(planted) { planted.is_valid() }

  var rng = random.new(seed)
  for _ in 0..most_tunes {
    parts = [melody(edit rng), bass(edit rng), descant(edit rng)]
    tune = Tune { hour: pick(Hour.all, edit rng), tempo: rng.between(80, 120), parts }
    grove = plant(tune, rng.below(1 << 30)) else continue
    if grove.is_valid() { return grove }
  }

  none
}

// It starts on the first beat, and wanders by small steps.
fn melody(edit rng: Rng) -> Part {
  fall = rng.between(6, 8)
  var notes = List<(Int, Pitch)>(), tick = fall, pitch = rng.between(7, 10)
  for _ in 0..5 {
    notes.push((tick, pitch))
    tick += pick([4, 6, 6, 8], edit rng)
    pitch = (pitch + pick([-2, -1, 1, 2], edit rng)).clamp(5, 12)
  }

  variety = pick([Variety.picual, Variety.cerignola], edit rng)
  Part { variety, interval: :eight_beats, drop_tick: ticks_per_loop - fall, notes }
}

// The scale's root lands at the start of each bar.
fn bass(edit rng: Rng) -> Part {
  notes: List<(Int, Pitch)> = [(8, 0), (pick([14, 16, 18], edit rng), rng.between(2, 4))]
  Part { variety: :kalamata, interval: :four_beats, drop_tick: 8, notes }
}

fn descant(edit rng: Rng) -> Part {
  notes: List<(Int, Pitch)> = [
    (6, rng.between(11, 15)),
    (pick([10, 12], edit rng), rng.between(10, 14)),
  ]
  Part { variety: :arbequina, interval: :eight_beats, drop_tick: rng.below(16) * 2, notes }
}

fn pick<T: Copy>(choices: [T], edit rng: Rng) -> T { choices[rng.below(choices.size)] }
