#!/usr/bin/env python3
"""Times the edits on the timeline, in the built page in Chromium."""
import json
import statistics
import unittest

import studio

MOVES = ["ArrowRight"] * 2 + ["ArrowLeft"] * 4
PROMISES = ("Every other note is kept.", "Every note keeps its time.")

# Every branch drops on every beat. The first has 25 olives in the air, which play 15 of these nets.
TIPS = {"kalamata": (200, 50), "picual": (1040, 50), "arbequina": (1030, 60), "cerignola": (40, 50)}
NETS = [
    (103500, 57000, 15, 0), (4000, 46000, 15, 0), (20000, 11144, 12, 17), (24908, 8986, 12, -13),
    (34589, 22392, 6, 10), (49454, 15343, 6, -16), (58926, 16812, 12, 0), (71626, 23714, 8, 4),
    (88151, 23304, 15, -31), (77121, 25601, 5, -17), (54214, 37194, 12, -1), (36350, 28434, 8, 20),
    (27111, 26104, 9, -25), (23104, 37181, 11, 27), (37762, 31381, 10, 9), (45653, 36179, 6, -7),
    (60715, 32765, 12, -9), (46700, 20300, 14, -36), (41200, 12700, 13, 18), (32500, 36700, 12, 33),
    (14500, 35200, 1, -15), (20900, 12900, 6, 27), (62000, 22300, 11, 3), (87400, 10800, 15, -79),
    (49400, 10600, 5, -8), (47500, 26500, 8, 17), (79800, 4200, 12, -76), (42200, 46200, 9, -2),
    (100500, 15100, 14, 74), (101700, 29700, 15, 77), (94900, 32600, 13, -53),
]
SPARE_NET = (10000, 1000, 15, 0)


def grove_of(nets):
    return {
        "branches": [
            {"x": x, "y": y, "variety": variety, "interval": "one_beat", "drop_tick": 0}
            for variety, (x, y) in TIPS.items()
        ],
        "nets": [{"middle": {"x": x, "y": y}, "pitch": pitch, "tilt": tilt} for x, y, pitch, tilt in nets],
        "hour": "morning",
        "tempo": 96,
    }


class Speed(unittest.TestCase):
    def milliseconds(self, verbs, **scene):
        """Each edit's better time of two visits, since other work on the machine can hold one up."""
        first, second = (json.loads(studio.run("stopwatch.js", scene)) for _ in range(2))
        self.assertEqual([edit["said"] for edit in first], [edit["said"] for edit in second])
        kept = {edit["said"].split()[0] for edit in first if edit["said"].endswith(PROMISES)}
        self.assertEqual(kept, verbs)
        times = [min(one["ms"], other["ms"]) for one, other in zip(first, second)]
        print(f"{self.id()}: mean {statistics.mean(times):.0f} ms, most {max(times):.0f} ms")
        return times

    def test_moves_keep_up_with_a_drag_in_the_three_tunes(self):
        for tune in ["First light", "Harvest dance", "Moonlit press"]:
            with self.subTest(tune):
                times = self.milliseconds({"Move"}, tune=tune, keys=MOVES, ticks=[])
                self.assertLess(statistics.mean(times), 50)

    def test_no_edit_holds_a_full_grove_for_a_second(self):
        grove, keys = grove_of(NETS + [SPARE_NET]), MOVES + ["ArrowDown", "Delete"]
        times = self.milliseconds({"Move", "Retune", "Erase"}, grove=grove, lanes=1, notes=4, keys=keys, ticks=[])
        self.assertLess(max(times), 1000)

    def test_writing_the_last_net_takes_under_a_second(self):
        times = self.milliseconds({"Write"}, grove=grove_of(NETS), lanes=1, notes=0, ticks=[1, 3])
        self.assertLess(max(times), 1000)

    def test_no_transposition_holds_a_full_grove_for_a_second(self):
        grove, keys = grove_of(NETS + [SPARE_NET]), ["Shift+ArrowDown"] * 15
        times = self.milliseconds({"Transpose"}, grove=grove, notes=1, keys=keys, ticks=[])
        self.assertLess(max(times), 1000)


if __name__ == "__main__":
    unittest.main()
