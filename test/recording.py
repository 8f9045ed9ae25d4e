"""Plays a grove in the built page by recorder.js, and measures the sound that comes out."""
import array
import cmath
import json
import math

import studio

RATE = 24000


def play(grove, seconds, **options):
    return studio.run("recorder.js", {"grove": grove, "seconds": seconds, "wakes_after": 0, "rate": RATE, **options})


def record(grove, seconds, **options):
    """Presses Play on this grove, and returns the left and right channels. `solo` keeps just one note."""
    samples = array.array("f", play(grove, seconds, **options))
    return samples[: seconds * RATE], samples[seconds * RATE :]


def list_notes(grove, seconds, **options):
    """Returns the notes that were played, and those on the timeline."""
    report = json.loads(play(grove, seconds, lists_notes=True, **options))
    return report["played"], report["shown"]


def mixed(channels):
    return [(left + right) / 2 for left, right in zip(*channels)]


def between(sound, start, end):
    return sound[round(start * RATE) : round(end * RATE)]


def peak(sound):
    return max(map(abs, sound))


def onset(sound):
    return next((at / RATE for at, sample in enumerate(sound) if abs(sample) > 0.001), math.inf)


def strength(sound, hertz):
    """One term of a Fourier transform, with the sound faded in and out."""
    turn = -2j * math.pi * hertz / RATE
    fade = math.pi / len(sound)
    return abs(sum(sample * math.sin(fade * at) * cmath.exp(turn * at) for at, sample in enumerate(sound)))


def key_struck_at(sound, seconds):
    """The MIDI key that grows most at this moment, to a tenth of a semitone."""
    before, after = between(sound, seconds - 0.2, seconds), between(sound, seconds, seconds + 0.2)

    def growth(key):
        hertz = 440 * 2 ** ((key - 69) / 12)
        return strength(after, hertz) - strength(before, hertz)

    nearest = max(range(33, 109), key=growth)
    return max((nearest + tenths / 10 for tenths in range(-5, 6)), key=growth)
