#!/usr/bin/env python3
"""Plays the built page in Chromium, and measures the sound that comes out.

A page test can only see what's sent to the synthesizer, since its own lines run outside the browser.
"""
import unittest

from groves import stairs, trampolines, unison
from recording import between, key_struck_at, mixed, onset, peak, record

FIRST_BOUNCE, SECOND_BOUNCE = 100 / 64, 158 / 64

# Web Audio's compressor holds all sound back by this many seconds.
LIMITER_DELAY = 0.006


class Sound(unittest.TestCase):
    def test_each_bounce_is_heard_on_time_and_at_its_nets_pitch(self):
        for variety, hour, pitches, keys in [
            ("kalamata", "morning", (9, 5), [69, 60]),  # A4 and C4
            ("picual", "dusk", (15, 1), [86, 53]),  # D6, which is the highest note of all, and F3
            ("arbequina", "night", (0, 12), [45, 72]),  # A2, which is the lowest, and C5
            ("cerignola", "morning", (3, 4), [55, 57]),  # G3 and A3
        ]:
            with self.subTest(variety):
                sound = mixed(record(stairs(variety, hour, pitches), seconds=7))
                self.assertAlmostEqual(onset(sound), FIRST_BOUNCE + LIMITER_DELAY, delta=0.003)
                self.assertGreater(peak(between(sound, FIRST_BOUNCE, FIRST_BOUNCE + 0.03)), 0.1)
                self.assertEqual([key_struck_at(sound, at) for at in (FIRST_BOUNCE, SECOND_BOUNCE)], keys)
                self.assertLess(peak(between(sound, 6, 7)), 0.001, "the notes should have died away")

    def test_a_net_on_the_left_is_louder_on_the_left(self):
        left, right = record(stairs(), seconds=2)
        self.assertGreater(peak(left), 1.2 * peak(right))

    def test_notes_dont_pile_up_while_the_device_is_asleep(self):
        # It sleeps through the first loop, which takes 8 seconds.
        sound = mixed(record(stairs(), seconds=2, wakes_after=8))
        self.assertAlmostEqual(onset(sound), FIRST_BOUNCE + LIMITER_DELAY, delta=0.003)

    def test_a_crowd_of_olives_doesnt_clip(self):
        for channel in record(unison(), seconds=4):
            self.assertTrue(0.3 < peak(channel) <= 1, peak(channel))

    def test_the_fullest_grove_doesnt_clip(self):
        for channel in record(trampolines("one_beat", 160), seconds=4):
            self.assertTrue(0.3 < peak(channel) <= 1, peak(channel))


if __name__ == "__main__":
    unittest.main()
