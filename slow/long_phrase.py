#!/usr/bin/env -S python3 -B
"""Plays 1,200 notes with no pause, which takes three minutes.

    stet build && SITE=site/tmp/site slow/long_phrase.py
"""
import pathlib
import random
import sys
import unittest

sys.path.insert(0, str(pathlib.Path(__file__).parent.parent / "test"))

from studio.tunes import WHITE_KEYS, moves
from studio.visit import VisitCase


class LongPhrase(VisitCase):
    def test_its_end_is_kept_as_exactly_as_its_beginning(self):
        draw = random.Random(1)
        notes = [(draw.choice(WHITE_KEYS), 150 if i else 0, 100) for i in range(1200)]
        visit = self.visit()
        visit.perform(moves(notes))
        self.assert_saved(visit, notes)


if __name__ == "__main__":
    unittest.main()
