#!/usr/bin/env -S python3 -B
"""Presses the mouse's other buttons, which a page test can't."""
import itertools
import unittest

from studio.tunes import A4, C4
from studio.visit import VisitCase


class MouseButtons(VisitCase):
    def test_only_the_main_button_plays(self):
        visit = self.visit()
        for button, kind in itertools.product(("right", "middle", "left"), ("Pressed", "Released")):
            point = visit.points[A4 if button == "left" else C4]
            self.browser.send("Input.dispatchMouseEvent", type=f"mouse{kind}", button=button, **point)
        self.assertEqual(visit.pitches(), [A4])

    def test_a_key_comes_up_with_the_main_button_though_another_is_down(self):
        visit = self.visit()
        for kind, button, buttons in [("Pressed", "left", 1), ("Pressed", "right", 3), ("Released", "left", 2)]:
            self.browser.send(
                "Input.dispatchMouseEvent", type=f"mouse{kind}", button=button, buttons=buttons, **visit.points[A4])
            self.assertEqual(visit.keys_down(), [buttons & 1] * 2)


if __name__ == "__main__":
    unittest.main()
