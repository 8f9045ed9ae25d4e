#!/usr/bin/env python3
"""Plays crowded groves in the built page, and looks at each note that it sends to the speakers."""
import itertools
import math
import random
import unittest

from groves import VARIETIES, net, trampolines
from recording import between, list_notes, mixed, peak, record

# That's 24 that ring, and at worst a whole beat's 64 that fade.
MOST_AT_ONCE = 88

# How many seconds the four tones last when nothing cuts them short.
FULL_LENGTHS = {1.2, 1.8, 2.4, 2.8}


def most_at_once(played):
    changes = sorted([(note["start"], 1) for note in played] + [(note["stop"], -1) for note in played])
    return max(itertools.accumulate(change for _, change in changes))


def key_of(name):
    return 12 * (int(name[-1]) + 1) + "C.D.EF.G.A.B".index(name[0])


def drawn_crowd(seed):
    """Trampolines of any tone, height and pitch. Branches that are alike strike all together."""
    rng = random.Random(seed)
    grove = trampolines("one_beat", rng.choice([120, 160]), rng.choices(VARIETIES, k=4))
    heights = [rng.randrange(112, 400) for _ in range(rng.choice([1, 4]))]
    for source, target in zip(grove["branches"], grove["nets"]):
        source["drop_tick"] = rng.randrange(len(heights))
        target.update(net(source["x"], rng.choice(heights), pitch=rng.randrange(16)))
    return grove


class Damping(unittest.TestCase):
    def test_in_any_crowd_each_note_starts_on_time_and_few_sound_at_once(self):
        groves = [trampolines("one_beat", 160, ["kalamata"] * 4)] + [drawn_crowd(seed) for seed in range(5)]
        for grove in groves:
            with self.subTest(grove):
                loop = 8 * 60 / grove["tempo"]
                played, shown = list_notes(grove, seconds=math.ceil(loop))
                self.assertGreater(len(shown), 250)
                self.assertLessEqual(most_at_once(played), MOST_AT_ONCE)

                # The timeline begins half a tick before the loop. Each note needs a sound of its own.
                unmatched = [note for note in played if note["stop"] - note["start"] > 0.049]
                for note in shown:
                    due, key = round(note["percent"] / 100 - 1 / 64, 6) % 1 * loop, key_of(note["name"])
                    fits = [it for it in unmatched if abs(it["start"] - due) < 0.002 and it["key"] == key]
                    self.assertTrue(fits, note)
                    unmatched.remove(fits[0])

    def test_a_note_that_is_cut_short_fades_without_a_click(self):
        crowd = trampolines("one_beat", 160, ["kalamata"] * 4)
        played, _ = list_notes(crowd, seconds=1)
        solo = next(i for i, note in enumerate(played) if note["start"] > 0.3)
        start, stop = played[solo]["start"], played[solo]["stop"]
        self.assertAlmostEqual(stop, played[solo + 24]["start"] + 0.05, delta=0.001)

        # A click would bend the wave more sharply than the note's own overtones do.
        sound = mixed(record(crowd, seconds=1, solo=solo))
        bends = [a - 2 * b + c for a, b, c in zip(sound, sound[1:], sound[2:])]
        self.assertGreater(peak(sound), 0.05)
        self.assertLess(peak(between(bends, stop - 0.06, stop + 0.1)), peak(between(bends, start, start + 0.04)))

    def test_no_note_of_the_three_tunes_is_cut_short_even_at_top_speed_after_a_crowd(self):
        for tune, count in [("First light", 13), ("Harvest dance", 15), ("Moonlit press", 13)]:
            with self.subTest(tune):
                played, shown = list_notes(trampolines("two_beats", 120), seconds=7, then_open=tune)
                self.assertEqual(len(shown), count)
                self.assertGreater(len(played), 2 * count)
                self.assertLessEqual({round(note["stop"] - note["start"], 6) for note in played}, FULL_LENGTHS)


if __name__ == "__main__":
    unittest.main()
