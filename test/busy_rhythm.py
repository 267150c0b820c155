#!/usr/bin/env -S python3 -B
"""On a busy page, a phrase is still saved with her own gaps and holds. Times are in milliseconds."""
import time
import unittest

from studio.tunes import A4, B4, C4, C5, D4, D5, E4, F4, G4, moves, tune
from studio.visit import VisitCase


class BusyRhythm(VisitCase):
    def test_the_first_chord_of_a_visit_is_heard_as_one(self):
        phrase = tune([C4, E4, G4], [A4, F4, C5], [D5, B4, G4])
        visit = self.visit(phrase)
        time.sleep(3)
        visit.perform(moves(tune([G4, C4, E4])))
        visit.wait_for_caption(("The mirror borrowed", "The mirror doesn't know"))
        self.assertEqual(visit.pitches()[3:], [A4, F4, C5, D5, B4, G4])
        self.assert_saved(visit, phrase)

    def test_a_busy_page_does_not_split_a_chord(self):
        notes = [(G4, 0, 200), (C4, 20, 200), (E4, 20, 200), (A4, 300, 200)]
        visit = self.visit()
        visit.perform(moves(notes) + [(5, "stall", 150)])
        self.assert_saved(visit, notes)

    def test_a_busy_page_does_not_join_steps(self):
        notes = [(G4, 0, 200), (C4, 100, 200), (E4, 100, 200)]
        for grip in ("key", "finger"):
            with self.subTest(grip):
                visit = self.visit()
                visit.perform(moves(notes, grip) + [(5, "stall", 350)])
                self.assert_saved(visit, notes)

    def test_a_slide_keeps_each_key_that_it_crossed(self):
        notes = [(C4, 0, 100), (D4, 100, 100), (E4, 100, 100), (F4, 100, 100)]
        slide = [(0, "down", C4), (100, "move", D4), (200, "move", E4), (300, "move", F4), (400, "up", F4)]
        visit = self.visit()
        visit.perform([(at, "mouse", *move) for at, *move in slide] + [(20, "stall", 500)])
        self.assert_saved(visit, notes)

        # The browser hands over all of one finger's moves before the other's.
        other = [(50, "down", C5), (150, "move", B4), (250, "move", A4), (350, "up", A4)]
        visit = self.visit()
        visit.perform(
            [(at, "finger", *move, C4) for at, *move in slide]
            + [(at, "finger", *move, C5) for at, *move in other] + [(70, "stall", 500)])
        self.assert_saved(visit, [(C4, 0, 100)] + [(it, 50, 100) for it in (C5, D4, B4, E4, A4, F4)])

    def test_a_key_that_is_let_go_for_her_is_held_until_she_asked(self):
        keys = [("key", "down", code) for code in ("Escape", "Backspace", "Meta")]
        for ending in [*keys, ("click", "Again"), ("click", "Play phrase 1")]:
            with self.subTest(ending):
                visit = self.visit(tune(C4, D4))
                visit.perform(moves(tune(C4)))
                visit.wait_for_caption("The mirror borrowed")
                visit.perform(moves(tune(G4)) + [(300, "key", "down", A4), (350, "stall", 400), (500, *ending)])
                self.assert_saved(visit, tune(C4, D4), tune(G4, A4))


if __name__ == "__main__":
    unittest.main()
