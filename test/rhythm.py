#!/usr/bin/env -S python3 -B
"""Plays the built page while it's busy, and reads back what it saves. Times are in milliseconds."""
import time
import unittest

from studio.visit import A4, B4, C4, C5, D5, E4, F4, G4, VisitCase, moves, tune


class Rhythm(VisitCase):
    def test_the_first_chord_of_a_visit_is_heard_as_one(self):
        phrase = tune([C4, E4, G4], [A4, F4, C5], [D5, B4, G4])
        visit = self.visit(phrase)
        time.sleep(3)
        visit.perform(moves(tune([G4, C4, E4])))
        visit.wait_for_caption(("The mirror borrowed", "The mirror doesn't know"))
        self.assertEqual(visit.pitches()[3:], [A4, F4, C5, D5, B4, G4])
        self.assert_saved(visit, phrase)

    def test_a_busy_page_does_not_split_a_chord(self):
        notes = [(G4, 0, 200), (C4, 20, 200), (E4, 20, 200), (A4, 300, 200)]
        visit = self.visit()
        visit.perform(moves(notes) + [(5, "busy", 150)])
        self.assert_saved(visit, notes)

    def test_a_busy_page_does_not_join_steps(self):
        notes = [(G4, 0, 200), (C4, 100, 200), (E4, 100, 200)]
        for grip in ("key", "finger"):
            with self.subTest(grip):
                visit = self.visit()
                visit.perform(moves(notes, grip) + [(5, "busy", 350)])
                self.assert_saved(visit, notes)


if __name__ == "__main__":
    unittest.main()
