// The tunes that come with the page.
import ./grove { Grove }
import ./planting { Part, Tune, plant }

const first_light = Tune {
  hour: :morning,
  tempo: 96,
  parts: [
    Part {
      variety: :picual,
      interval: :eight_beats,
      drop_tick: 25,
      notes: [(7, 7), (13, 8), (17, 10), (23, 9), (29, 8), (33, 6)],
    },
    Part { variety: :kalamata, interval: :four_beats, drop_tick: 8, notes: [(8, 0), (16, 3)] },
    Part {
      variety: :arbequina,
      interval: :eight_beats,
      drop_tick: 8,
      notes: [(6, 12), (12, 11), (20, 13)],
    },
  ],
}

const harvest_dance = Tune {
  hour: :dusk,
  tempo: 116,
  parts: [
    Part {
      variety: :cerignola,
      interval: :eight_beats,
      drop_tick: 26,
      notes: [(6, 10), (12, 8), (18, 9), (22, 11), (28, 7)],
    },
    Part { variety: :kalamata, interval: :four_beats, drop_tick: 8, notes: [(8, 0), (14, 3)] },
    Part { variety: :picual, interval: :two_beats, drop_tick: 7, notes: [(5, 6)] },
    Part { variety: :arbequina, interval: :eight_beats, drop_tick: 19, notes: [(7, 13), (11, 14)] },
  ],
}

const moonlit_press = Tune {
  hour: :night,
  tempo: 72,
  parts: [
    Part {
      variety: :kalamata,
      interval: :four_beats,
      drop_tick: 9,
      notes: [(7, 0), (11, 3), (15, 5), (19, 7)],
    },
    Part {
      variety: :arbequina,
      interval: :eight_beats,
      drop_tick: 29,
      notes: [(5, 13), (9, 12), (13, 11), (21, 9), (25, 8)],
    },
  ],
}

// These are planted when the page is built. Each seed was picked for a roomy layout.
pub const presets: List<(Text, Grove)> = [
  ("First light", planted(first_light, 115)),
  ("Harvest dance", planted(harvest_dance, 211)),
  ("Moonlit press", planted(moonlit_press, 279)),
]

fn planted(tune: Tune, seed: Int) -> Grove { plant(tune, seed) else panic("no room for the tune") }
