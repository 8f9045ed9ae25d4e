// The tunes that come with the page.
import ./grove { Grove }
import ./planting { Part, Tune, plant }

const first_light = Tune {
  hour: :morning,
  tempo: 96,
  parts: [
    Part {
      variety: :picual,
      interval: :eight_beats,
      drop_tick: 26,
      notes: [(6, 7), (12, 8), (16, 10), (22, 9), (26, 8), (30, 6)],
    },
    Part { variety: :kalamata, interval: :four_beats, drop_tick: 10, notes: [(6, 0), (14, 3)] },
    Part {
      variety: :arbequina,
      interval: :eight_beats,
      drop_tick: 8,
      notes: [(4, 12), (10, 11), (18, 13)],
    },
  ],
}

const harvest_dance = Tune {
  hour: :dusk,
  tempo: 116,
  parts: [
    Part {
      variety: :cerignola,
      interval: :eight_beats,
      drop_tick: 28,
      notes: [(4, 10), (7, 9), (10, 8), (16, 11), (20, 10), (26, 7)],
    },
    Part { variety: :kalamata, interval: :four_beats, drop_tick: 11, notes: [(5, 0), (11, 3)] },
    Part { variety: :picual, interval: :two_beats, drop_tick: 6, notes: [(4, 6), (7, 8)] },
    Part {
      variety: :arbequina,
      interval: :eight_beats,
      drop_tick: 20,
      notes: [(4, 13), (7, 14), (10, 15)],
    },
  ],
}

const moonlit_press = Tune {
  hour: :night,
  tempo: 72,
  parts: [
    Part {
      variety: :kalamata,
      interval: :four_beats,
      drop_tick: 10,
      notes: [(6, 0), (10, 3), (14, 5), (18, 7)],
    },
    Part {
      variety: :arbequina,
      interval: :eight_beats,
      drop_tick: 29,
      notes: [(5, 13), (9, 12), (13, 11), (21, 9), (25, 8)],
    },
  ],
}

// These are planted when the page is built. Each seed was picked for a roomy layout.
pub const presets: List<(Text, Grove)> = [
  ("First light", planted(first_light, 73)),
  ("Harvest dance", planted(harvest_dance, 69)),
  ("Moonlit press", planted(moonlit_press, 177)),
]

fn planted(tune: Tune, seed: Int) -> Grove { plant(tune, seed) else panic("no room for the tune") }
