#!/usr/bin/env python3
"""Plays crowded groves on the real clock, and asks Chromium whether the sound kept up.

It needs a machine that's otherwise idle: stet build && SITE=site/tmp/site slow/crowd.py
"""
import json
import pathlib
import sys
import unittest

sys.path.append(str(pathlib.Path(__file__).parent.parent / "test"))

import studio
from groves import trampolines


class Crowd(unittest.TestCase):
    def expect_to_keep_up(self, grove, notes):
        heard = json.loads(studio.run("listener.js", {"grove": grove, "seconds": 20}))
        starts = heard.pop("starts")
        print(f"{self.id()}: {heard}")
        self.assertEqual(heard["notes"], notes)
        self.assertEqual(heard["gaps"], 0)
        self.assertAlmostEqual(heard["played"], heard["passed"], delta=0.05)
        self.assertGreater(heard["least_lead"], 0, "a note came too late to start on time")

        # A beat has 64 steps, and every note falls on one.
        steps = [(start - starts[0]) * grove["tempo"] / 60 * 64 for start in starts]
        self.assertLess(max(abs(step - round(step)) for step in steps), 0.01, "the rhythm slipped")

    def test_256_notes_at_tempo_120(self):
        self.expect_to_keep_up(trampolines("two_beats", 120), notes=256)

    def test_512_notes_at_tempo_160(self):
        self.expect_to_keep_up(trampolines("one_beat", 160), notes=512)

    def test_512_notes_of_the_tone_that_has_the_most_waves(self):
        self.expect_to_keep_up(trampolines("one_beat", 160, ["arbequina"] * 4), notes=512)


if __name__ == "__main__":
    unittest.main()
