"""The groves that the scripts play, in the form that the page saves."""

VARIETIES = ("kalamata", "picual", "arbequina", "cerignola")


def branch(x, variety, interval, y=100, drop_tick=0):
    return {"x": x, "y": y, "variety": variety, "interval": interval, "drop_tick": drop_tick}


def net(x, y, pitch, tilt=0):
    return {"middle": {"x": round(x * 100), "y": round(y * 100)}, "pitch": pitch, "tilt": tilt}


def grove_of(branches, nets, tempo, hour="morning"):
    return {"branches": branches, "nets": nets, "hour": hour, "tempo": tempo}


def stairs(variety="kalamata", hour="morning", pitches=(9, 5)):
    """The page tests' grove, whose olive bounces at steps 100 and 158, at 64 steps a second."""
    nets = [net(300, 250, pitches[0], tilt=45), net(460, 310, pitches[1])]
    return grove_of([branch(300, variety, "eight_beats")], nets, tempo=60, hour=hour)


PLACES = (200, 400, 600, 800)


def trampolines(interval, tempo, varieties=VARIETIES):
    """Four branches that drop a tick apart, each onto a level G3 net that its olive strikes 16 times."""
    branches = [branch(x, varieties[i], interval, drop_tick=i) for i, x in enumerate(PLACES)]
    return grove_of(branches, [net(x, 250, pitch=3) for x in PLACES], tempo)


def unison():
    """Four branches that drop together on every beat, each onto a low, level A4 net."""
    branches = [branch(x, variety, "one_beat") for x, variety in zip(PLACES, VARIETIES)]
    return grove_of(branches, [net(x, 400, pitch=9) for x in PLACES], tempo=160)


MAZE_TIPS = [(200, 50), (1040, 50), (1030, 60), (40, 50)]
MAZE_NETS = [
    (1035, 570, 15, 0), (40, 460, 15, 0), (200, 111.44, 12, 17), (249.08, 89.86, 12, -13),
    (345.89, 223.92, 6, 10), (494.54, 153.43, 6, -16), (589.26, 168.12, 12, 0), (716.26, 237.14, 8, 4),
    (881.51, 233.04, 15, -31), (771.21, 256.01, 5, -17), (542.14, 371.94, 12, -1), (363.5, 284.34, 8, 20),
    (271.11, 261.04, 9, -25), (231.04, 371.81, 11, 27), (377.62, 313.81, 10, 9), (456.53, 361.79, 6, -7),
    (607.15, 327.65, 12, -9), (467, 203, 14, -36), (412, 127, 13, 18), (325, 367, 12, 33),
    (145, 352, 1, -15), (209, 129, 6, 27), (620, 223, 11, 3), (874, 108, 15, -79),
    (494, 106, 5, -8), (475, 265, 8, 17), (798, 42, 12, -76), (422, 462, 9, -2),
    (1005, 151, 14, 74), (1017, 297, 15, 77), (949, 326, 13, -53), (100, 10, 15, 0),
]


def maze(net_count):
    """Every branch drops on every beat. The first has 25 olives in the air, which play 15 of the nets.

    The 32nd net is a spare, so a maze of 31 plays the same and has room for one more.
    """
    branches = [branch(x, variety, "one_beat", y=y) for (x, y), variety in zip(MAZE_TIPS, VARIETIES)]
    return grove_of(branches, [net(*row) for row in MAZE_NETS[:net_count]], tempo=96)
