#!/usr/bin/env -S python3 -B
"""Leaves the built page while she holds a key. Times are in milliseconds."""
import itertools
import unittest

from studio.tunes import A4, B4, C4, D4, E4, F4, moves, tune
from studio.visit import VisitCase


class Leaving(VisitCase):
    def test_a_key_that_is_held_as_she_leaves_is_let_go(self):
        for grip in ("key", "mouse", "finger"):
            with self.subTest(grip):
                visit = self.visit(tune(C4, D4, E4, F4))
                visit.perform([(0, grip, "down", A4)])
                visit.wait_for(lambda: visit.keys_down() == [1, 1])
                visit.perform([(200, "leave"), (500, grip, "up", A4), (800, "come_back")])
                visit.perform([(100, "hover", B4), (200, "wait")])
                self.assertEqual(visit.keys_down(), [0, 0])
                visit.perform(moves(tune(C4, D4)))
                self.assert_saved(visit, tune(C4, D4, E4, F4), tune(C4, D4))
                visit.wait_for_caption("The mirror borrowed")
                visit.perform([(0, grip, "down", A4)])
                visit.wait_for(lambda: visit.keys_down() == [1, 1])
                self.assertEqual(visit.pitches(), [A4, C4, D4, E4, F4, A4])

    def test_any_sign_of_her_leaving_lets_go_of_any_grip(self):
        visit = self.visit()
        for sign, grip in itertools.product(("blur", "visibilitychange", "pagehide"), ("key", "mouse", "finger")):
            with self.subTest(sign=sign, grip=grip):
                earlier = visit.pitches()
                visit.perform([(0, grip, "down", A4)])
                visit.wait_for(lambda: visit.keys_down() == [1, 1])
                slides = {"key": [], "mouse": [(50, "mouse", "move", B4)], "finger": [(50, "finger", "move", B4, A4)]}
                visit.perform([(0, "tell", sign), *slides[grip], (150, "wait")])
                seen = visit.keys_down(), visit.pitches()
                visit.perform([(0, grip, "up", A4), (50, "key", "down", "Escape"), (150, "wait")])
                self.assertEqual(seen, ([0, 0], earlier + [A4]))

    def test_losing_the_focus_lets_go_of_the_keys_and_her_phrase_ends_at_the_usual_pause(self):
        visit = self.visit(tune(C4, D4, E4, F4))
        visit.perform(moves(tune(C4)) + [(300, "key", "down", D4), (500, "tell", "blur")])
        self.assertEqual((visit.keys_down(), len(visit.saved())), ([0, 0], 1))
        visit.wait_for_caption("The mirror borrowed")
        self.assertEqual([note[0] for note in visit.saved()[1]], [C4, D4])
        self.assertEqual(visit.pitches(), [C4, D4, E4, F4])


if __name__ == "__main__":
    unittest.main()
