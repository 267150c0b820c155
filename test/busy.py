#!/usr/bin/env -S python3 -B
"""However she plays, and whenever the page is busy, it keeps just what she played.

Times are in milliseconds. A pause of 1,200 ends a phrase.
"""
import random
import unittest

from studio.tunes import A4, C4, D4, E4, F4, G4, WHITE_KEYS, moves, tune
from studio.visit import VisitCase


def draw_phrase(draw, start):
    """Gives its notes, and the events that play them. No key is in it twice."""
    notes, events, mouse_is_free_at = [], [], 0
    for i, pitch in enumerate(draw.sample(WHITE_KEYS, 5)):
        gap = 0 if i == 0 else draw.randint(*draw.choice([(70, 250)] + [(3, 60)] * (i > 1)))
        start, hold = start + gap, draw.randint(10, 300)
        grip = draw.choice(["key", "finger"] + ["mouse"] * (start > mouse_is_free_at))
        if grip == "mouse":
            mouse_is_free_at = start + hold
        notes.append((pitch, gap, hold))
        events += moves([(pitch, 0, hold)], grip, start)
    return notes, events


def end_of(events):
    return max(event[0] for event in events)


class Busy(VisitCase):
    def test_drawn_phrases_are_kept_as_they_were_played(self):
        for seed in range(6):
            with self.subTest(seed=seed):
                draw = random.Random(seed)
                first, events = draw_phrase(draw, 0)
                second, later = draw_phrase(draw, end_of(events) + 1250)
                stalls = [(draw.randrange(end_of(later)), "stall", draw.choice([80, 400, 1600])) for _ in range(2)]
                visit = self.visit()
                visit.perform(events + later + stalls)
                self.assert_saved(visit, first, second)

    def test_a_stall_neither_makes_a_pause_nor_hides_one(self):
        rests = [(C4, 0, 100), (D4, 200, 100), (E4, 900, 100), (F4, 200, 100)]
        for grip in ("key", "finger", "mouse"):
            with self.subTest(grip):
                visit = self.visit()
                stalls = [(500, "stall", 1300), (2000, "stall", 1400)]
                visit.perform(moves(rests, grip) + moves(tune(G4, A4), grip, 2700) + stalls)
                self.assert_saved(visit, rests, tune(G4, A4))

    def test_a_page_whose_timers_are_all_late_still_answers(self):
        visit = self.visit(tune(C4, D4))
        self.browser.evaluate("{ const real = setTimeout; setTimeout = (run, wait) => real(run, wait + 300) }")
        visit.perform(moves(tune(C4)))
        visit.wait_for(lambda: len(visit.pitches()) > 1)
        self.assertEqual(visit.pitches(), [C4, D4])


if __name__ == "__main__":
    unittest.main()
