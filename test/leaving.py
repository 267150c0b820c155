#!/usr/bin/env -S python3 -B
"""Leaves the built page and comes back to it, on the real clock. Times are in milliseconds."""
import itertools
import unittest

from studio.tunes import A4, B4, C4, C5, D4, E4, F4, G4, moves, tune
from studio.visit import VisitCase

SCALE = [C4, D4, E4, F4, G4, A4, B4, C5]


class Leaving(VisitCase):
    def assert_carries_on(self, visit, call, absence):
        """The absence is timed from the first note of the reply, which climbs the scale."""
        earlier = len(visit.tones())
        visit.perform(call)
        visit.wait_for(lambda: D4 in visit.pitches()[earlier:])
        visit.perform(absence)
        visit.wait_for_caption("The mirror borrowed")
        pitches, starts = zip(*(tone for tone in visit.tones()[earlier:] if tone[0] != C4))
        self.assertEqual(list(pitches), SCALE[1:])
        gaps = [round(later - start) for start, later in zip(starts, starts[1:])]
        self.assertGreaterEqual(min(gaps), 280, gaps)

    def test_a_reply_or_a_repeat_carries_on_in_order_after_going_back(self):
        visit = self.visit(tune(*SCALE))
        call, again = moves(tune(C4)), [(0, "key", "down", "Backspace"), (0, "key", "up", "Backspace")]
        for start, at in [(call, 380), (call, 530), (call, 580), (call, 730), (again, 530)]:
            with self.subTest(at=at, is_repeat=start is again):
                self.assert_carries_on(visit, start, [(at, "leave"), (at + 1000, "come_back")])

    def test_a_reply_carries_on_in_order_after_the_tab_was_frozen(self):
        visit = self.visit(tune(*SCALE))
        self.assert_carries_on(visit, moves(tune(C4)), [(530, "freeze"), (2530, "thaw")])

    def test_the_picture_waits_with_the_sound(self):
        visit = self.visit([(C4, 0, 200), (D4, 300, 200), (E4, 2500, 1000)])
        visit.perform(moves(tune(C4)))
        visit.wait_for(lambda: D4 in visit.pitches())
        visit.perform([(100, "leave"), (2600, "come_back")])
        visit.wait_for_caption("The mirror borrowed")
        self.assertEqual(visit.pitches(), [C4, D4, E4])
        self.assertGreater(visit.read("audio.currentTime * 1000"), visit.tones()[-1][1])

    def test_a_key_that_is_held_as_she_leaves_is_let_go(self):
        for grip in ("key", "mouse", "finger"):
            with self.subTest(grip):
                visit = self.visit(tune(C4, D4, E4, F4))
                visit.perform([(0, grip, "down", A4)])
                visit.wait_for(lambda: visit.keys_down() == [1, 1])
                visit.perform([(200, "leave"), (500, grip, "up", A4), (800, "come_back")])
                visit.perform([(100, "hover", B4), (200, "wait")])
                self.assertEqual(visit.keys_down(), [0, 0])
                visit.perform(moves(tune(C4, D4)))
                self.assert_saved(visit, tune(C4, D4, E4, F4), tune(C4, D4))
                visit.wait_for_caption("The mirror borrowed")
                visit.perform([(0, grip, "down", A4)])
                visit.wait_for(lambda: visit.keys_down() == [1, 1])
                self.assertEqual(visit.pitches(), [A4, C4, D4, E4, F4, A4])

    def test_any_sign_of_her_leaving_lets_go_of_any_grip(self):
        visit = self.visit()
        for sign, grip in itertools.product(("blur", "visibilitychange", "pagehide"), ("key", "mouse", "finger")):
            with self.subTest(sign=sign, grip=grip):
                earlier = visit.pitches()
                visit.perform([(0, grip, "down", A4)])
                visit.wait_for(lambda: visit.keys_down() == [1, 1])
                slides = {"key": [], "mouse": [(50, "mouse", "move", B4)], "finger": [(50, "finger", "move", B4, A4)]}
                visit.perform([(0, "tell", sign), *slides[grip], (150, "wait")])
                seen = visit.keys_down(), visit.pitches()
                visit.perform([(0, grip, "up", A4), (50, "key", "down", "Escape"), (150, "wait")])
                self.assertEqual(seen, ([0, 0], earlier + [A4]))

    def test_losing_the_focus_lets_go_of_the_keys_and_her_phrase_ends_at_the_usual_pause(self):
        visit = self.visit(tune(C4, D4, E4, F4))
        visit.perform(moves(tune(C4)) + [(300, "key", "down", D4), (500, "tell", "blur")])
        self.assertEqual((visit.keys_down(), len(visit.saved())), ([0, 0], 1))
        visit.wait_for_caption("The mirror borrowed")
        self.assertEqual([note[0] for note in visit.saved()[1]], [C4, D4])
        self.assertEqual(visit.pitches(), [C4, D4, E4, F4])

    def test_only_the_main_button_plays(self):
        visit = self.visit()
        for button, kind in itertools.product(("right", "middle", "left"), ("Pressed", "Released")):
            point = visit.points[A4 if button == "left" else C4]
            self.browser.send("Input.dispatchMouseEvent", type=f"mouse{kind}", button=button, **point)
        self.assertEqual(visit.pitches(), [A4])

    def test_a_key_comes_up_with_the_main_button_though_another_is_down(self):
        visit = self.visit()
        for kind, button, buttons in [("Pressed", "left", 1), ("Pressed", "right", 3), ("Released", "left", 2)]:
            self.browser.send(
                "Input.dispatchMouseEvent", type=f"mouse{kind}", button=button, buttons=buttons, **visit.points[A4])
            self.assertEqual(visit.keys_down(), [buttons & 1] * 2)


if __name__ == "__main__":
    unittest.main()
