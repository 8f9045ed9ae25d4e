#!/usr/bin/env python3
"""Times the edits on the timeline, in the built page in Chromium."""
import json
import statistics
import unittest

import studio
from groves import maze

MOVES = ["ArrowRight"] * 2 + ["ArrowLeft"] * 4
PROMISES = ("Every other note is kept.", "Every note keeps its time.")


class Speed(unittest.TestCase):
    def milliseconds(self, verbs, **scene):
        """Each edit's better time of two visits, since other work on the machine can hold one up."""
        first, second = (json.loads(studio.run("stopwatch.js", scene)) for _ in range(2))
        self.assertEqual([edit["said"] for edit in first], [edit["said"] for edit in second])
        kept = {edit["said"].split()[0] for edit in first if edit["said"].endswith(PROMISES)}
        self.assertEqual(kept, verbs)
        times = [min(one["ms"], other["ms"]) for one, other in zip(first, second)]
        print(f"{self.id()}: mean {statistics.mean(times):.0f} ms, most {max(times):.0f} ms")
        return times

    def test_moves_keep_up_with_a_drag_in_the_three_tunes(self):
        for tune in ["First light", "Harvest dance", "Moonlit press"]:
            with self.subTest(tune):
                times = self.milliseconds({"Move"}, tune=tune, keys=MOVES, ticks=[])
                self.assertLess(statistics.mean(times), 50)

    def test_no_edit_holds_a_full_grove_for_a_second(self):
        grove, keys = maze(32), MOVES + ["ArrowDown", "Delete"]
        times = self.milliseconds({"Move", "Retune", "Erase"}, grove=grove, lanes=1, notes=4, keys=keys, ticks=[])
        self.assertLess(max(times), 1000)

    def test_writing_the_last_net_takes_under_a_second(self):
        times = self.milliseconds({"Write"}, grove=maze(31), lanes=1, notes=0, ticks=[1, 3])
        self.assertLess(max(times), 1000)

    def test_no_transposition_holds_a_full_grove_for_a_second(self):
        grove, keys = maze(32), ["Shift+ArrowDown"] * 15
        times = self.milliseconds({"Transpose"}, grove=grove, notes=1, keys=keys, ticks=[])
        self.assertLess(max(times), 1000)


if __name__ == "__main__":
    unittest.main()
