#!/usr/bin/env -S python3 -B
"""Leaves the built page during a reply, and comes back to it. Times are in milliseconds."""
import unittest

from studio.tunes import A4, B4, C4, C5, D4, E4, F4, G4, moves, tune
from studio.visit import VisitCase

SCALE = [C4, D4, E4, F4, G4, A4, B4, C5]


class ComingBack(VisitCase):
    def assert_carries_on(self, visit, call, absence):
        """The absence is timed from the first note of the reply, which climbs the scale."""
        earlier = len(visit.tones())
        visit.perform(call)
        visit.wait_for(lambda: D4 in visit.pitches()[earlier:])
        visit.perform(absence)
        visit.wait_for_caption("The mirror borrowed")
        pitches, starts = zip(*(tone for tone in visit.tones()[earlier:] if tone[0] != C4))
        self.assertEqual(list(pitches), SCALE[1:])
        gaps = [round(later - start) for start, later in zip(starts, starts[1:])]
        self.assertGreaterEqual(min(gaps), 280, gaps)

    def test_a_reply_or_a_repeat_carries_on_in_order_after_going_back(self):
        visit = self.visit(tune(*SCALE))
        call, again = moves(tune(C4)), [(0, "key", "down", "Backspace"), (0, "key", "up", "Backspace")]
        for start, at in [(call, 380), (call, 530), (call, 580), (call, 730), (again, 530)]:
            with self.subTest(at=at, is_repeat=start is again):
                self.assert_carries_on(visit, start, [(at, "leave"), (at + 1000, "come_back")])

    def test_a_reply_carries_on_in_order_after_the_tab_was_frozen(self):
        visit = self.visit(tune(*SCALE))
        self.assert_carries_on(visit, moves(tune(C4)), [(530, "freeze"), (2530, "thaw")])

    def test_the_picture_waits_with_the_sound(self):
        visit = self.visit([(C4, 0, 200), (D4, 300, 200), (E4, 2500, 1000)])
        visit.perform(moves(tune(C4)))
        visit.wait_for(lambda: D4 in visit.pitches())
        visit.perform([(100, "leave"), (2600, "come_back")])
        visit.wait_for_caption("The mirror borrowed")
        self.assertEqual(visit.pitches(), [C4, D4, E4])
        self.assertGreater(visit.read("audio.currentTime * 1000"), visit.tones()[-1][1])


if __name__ == "__main__":
    unittest.main()
