#!/usr/bin/env python3
"""Plays the built page in Chromium, and measures the sound that comes out.

A page test can only see what's sent to the synthesizer, since its own lines run outside the browser.
"""
import array
import cmath
import math
import unittest

import studio

RATE = 24000
VARIETIES = ("kalamata", "picual", "arbequina", "cerignola")


def play(grove, seconds, **options):
    return studio.run("recorder.js", {"grove": grove, "seconds": seconds, "wakes_after": 0, "rate": RATE, **options})


def record(grove, seconds, **options):
    """Presses Play on this grove, and returns the left and right channels. `solo` keeps just one note."""
    samples = array.array("f", play(grove, seconds, **options))
    return samples[: seconds * RATE], samples[seconds * RATE :]


def mixed(channels):
    return [(left + right) / 2 for left, right in zip(*channels)]


def between(sound, start, end):
    return sound[round(start * RATE) : round(end * RATE)]


def peak(sound):
    return max(map(abs, sound))


def onset(sound):
    return next((at / RATE for at, sample in enumerate(sound) if abs(sample) > 0.001), math.inf)


def strength(sound, hertz):
    """One term of a Fourier transform, with the sound faded in and out."""
    turn = -2j * math.pi * hertz / RATE
    fade = math.pi / len(sound)
    return abs(sum(sample * math.sin(fade * at) * cmath.exp(turn * at) for at, sample in enumerate(sound)))


def key_struck_at(sound, seconds):
    """The MIDI key that grows most at this moment, to a tenth of a semitone."""
    before, after = between(sound, seconds - 0.2, seconds), between(sound, seconds, seconds + 0.2)

    def growth(key):
        hertz = 440 * 2 ** ((key - 69) / 12)
        return strength(after, hertz) - strength(before, hertz)

    nearest = max(range(33, 109), key=growth)
    return max((nearest + tenths / 10 for tenths in range(-5, 6)), key=growth)


def branch(x, variety, interval):
    return {"x": x, "y": 100, "variety": variety, "interval": interval, "drop_tick": 0}


def net(x, y, pitch, tilt=0):
    return {"middle": {"x": x * 100, "y": y * 100}, "pitch": pitch, "tilt": tilt}


def stairs(variety="kalamata", hour="morning", pitches=(9, 5)):
    """The page tests' grove, whose olive bounces at steps 100 and 158, at 64 steps a second."""
    nets = [net(300, 250, pitches[0], tilt=45), net(460, 310, pitches[1])]
    return {"branches": [branch(300, variety, "eight_beats")], "nets": nets, "hour": hour, "tempo": 60}


def trampolines(interval, tempo, varieties=VARIETIES):
    """Four branches that drop a tick apart, each onto a level G3 net that its olive strikes 16 times."""
    places = [200, 400, 600, 800]
    branches = [{**branch(x, varieties[i], interval), "drop_tick": i} for i, x in enumerate(places)]
    return {"branches": branches, "nets": [net(x, 250, pitch=3) for x in places], "hour": "morning", "tempo": tempo}


FIRST_BOUNCE, SECOND_BOUNCE = 100 / 64, 158 / 64

# Web Audio's compressor holds all sound back by this many seconds.
LIMITER_DELAY = 0.006


class Sound(unittest.TestCase):
    def test_each_bounce_is_heard_on_time_and_at_its_nets_pitch(self):
        for variety, hour, pitches, keys in [
            ("kalamata", "morning", (9, 5), [69, 60]),  # A4 and C4
            ("picual", "dusk", (15, 1), [86, 53]),  # D6, which is the highest note of all, and F3
            ("arbequina", "night", (0, 12), [45, 72]),  # A2, which is the lowest, and C5
            ("cerignola", "morning", (3, 4), [55, 57]),  # G3 and A3
        ]:
            with self.subTest(variety):
                sound = mixed(record(stairs(variety, hour, pitches), seconds=7))
                self.assertAlmostEqual(onset(sound), FIRST_BOUNCE + LIMITER_DELAY, delta=0.003)
                self.assertGreater(peak(between(sound, FIRST_BOUNCE, FIRST_BOUNCE + 0.03)), 0.1)
                self.assertEqual([key_struck_at(sound, at) for at in (FIRST_BOUNCE, SECOND_BOUNCE)], keys)
                self.assertLess(peak(between(sound, 6, 7)), 0.001, "the notes should have died away")

    def test_a_net_on_the_left_is_louder_on_the_left(self):
        left, right = record(stairs(), seconds=2)
        self.assertGreater(peak(left), 1.2 * peak(right))

    def test_notes_dont_pile_up_while_the_device_is_asleep(self):
        # It sleeps through the first loop, which takes 8 seconds.
        sound = mixed(record(stairs(), seconds=2, wakes_after=8))
        self.assertAlmostEqual(onset(sound), FIRST_BOUNCE + LIMITER_DELAY, delta=0.003)

    def test_a_crowd_of_olives_doesnt_clip(self):
        places = {"kalamata": 200, "picual": 400, "arbequina": 600, "cerignola": 800}
        crowd = {
            "branches": [branch(x, variety, "one_beat") for variety, x in places.items()],
            "nets": [net(x, 400, pitch=9) for x in places.values()],
            "hour": "morning",
            "tempo": 160,
        }
        for channel in record(crowd, seconds=4):
            self.assertTrue(0.3 < peak(channel) <= 1, peak(channel))

    def test_the_fullest_grove_doesnt_clip(self):
        for channel in record(trampolines("one_beat", 160), seconds=4):
            self.assertTrue(0.3 < peak(channel) <= 1, peak(channel))


if __name__ == "__main__":
    unittest.main()
