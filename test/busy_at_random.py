#!/usr/bin/env -S python3 -B
"""Draws phrases, grips and stalls at random, and checks that the page keeps just what she played.

Times are in milliseconds. A pause of 1,200 ends a phrase.
"""
import random
import unittest

from studio.tunes import WHITE_KEYS, moves
from studio.visit import VisitCase


def draw_phrase(draw, start):
    """Gives its notes, and the events that play them. No key is in it twice."""
    notes, events, mouse_is_free_at = [], [], 0
    for i, pitch in enumerate(draw.sample(WHITE_KEYS, 5)):
        gap = 0 if i == 0 else draw.randint(*draw.choice([(70, 250)] + [(3, 60)] * (i > 1)))
        start, hold = start + gap, draw.randint(10, 300)
        grip = draw.choice(["key", "finger"] + ["mouse"] * (start > mouse_is_free_at))
        if grip == "mouse":
            mouse_is_free_at = start + hold
        notes.append((pitch, gap, hold))
        events += moves([(pitch, 0, hold)], grip, start)
    return notes, events


def end_of(events):
    return max(event[0] for event in events)


class BusyAtRandom(VisitCase):
    def test_drawn_phrases_are_kept_as_they_were_played(self):
        for seed in range(6):
            with self.subTest(seed=seed):
                draw = random.Random(seed)
                first, events = draw_phrase(draw, 0)
                second, later = draw_phrase(draw, end_of(events) + 1250)
                stalls = [(draw.randrange(end_of(later)), "stall", draw.choice([80, 400, 1600])) for _ in range(2)]
                visit = self.visit()
                visit.perform(events + later + stalls)
                self.assert_saved(visit, first, second)


if __name__ == "__main__":
    unittest.main()
