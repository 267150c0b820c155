#!/usr/bin/env -S python3 -B
"""On a busy page, a phrase still ends, and is answered, just when it should be.

Times are in milliseconds. A pause of 1,200 ends a phrase.
"""
import time
import unittest

from studio.tunes import A4, C4, D4, E4, F4, G4, moves, tune
from studio.visit import VisitCase


class BusyPauses(VisitCase):
    def test_a_stall_neither_makes_a_pause_nor_hides_one(self):
        rests = [(C4, 0, 100), (D4, 200, 100), (E4, 900, 100), (F4, 200, 100)]
        for grip in ("key", "finger", "mouse"):
            with self.subTest(grip):
                visit = self.visit()
                stalls = [(500, "stall", 1300), (2000, "stall", 1400)]
                visit.perform(moves(rests, grip) + moves(tune(G4, A4), grip, 2700) + stalls)
                self.assert_saved(visit, rests, tune(G4, A4))

    def test_a_page_whose_timers_are_all_late_still_answers(self):
        visit = self.visit(tune(C4, D4))
        self.browser.evaluate("{ const real = setTimeout; setTimeout = (run, wait) => real(run, wait + 300) }")
        visit.perform(moves(tune(C4)))
        visit.wait_for(lambda: len(visit.pitches()) > 1)
        self.assertEqual(visit.pitches(), [C4, D4])

    def test_escape_calls_off_a_reply_though_the_page_is_busy(self):
        # The first stall begins before the phrase does, and the second outlasts the pause.
        for stall in [(0, "stall", 1000), (600, "stall", 1500)]:
            with self.subTest(stall):
                visit = self.visit(tune(C4, D4, E4, F4))
                visit.perform(moves(tune(C4, D4), start=20) + [stall, (820, "key", "down", "Escape")])
                self.assert_saved(visit, tune(C4, D4, E4, F4), tune(C4, D4))
                time.sleep(1.5)
                self.assertEqual(visit.pitches(), [C4, D4])


if __name__ == "__main__":
    unittest.main()
