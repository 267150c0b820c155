#!/usr/bin/env -S python3 -B
"""Listens to a reply while the page or the sound card stands still. Times are in milliseconds."""
import itertools
import random
import unittest

from studio.booth import CALL, LEAD_IN, REPLY_START, BoothCase
from studio.recording import AUDIBLE, SILENT
from studio.tunes import HERTZ


class Standstill(BoothCase):
    def test_no_gap_is_cut_short_whichever_clock_stops_and_whenever(self):
        for seed, kind in enumerate(["stall", "sleep", "freeze", "hiccup"] * 4):
            with self.subTest(seed=seed, kind=kind):
                draw = random.Random(seed)
                pitches, gaps = draw.sample(range(61, 78), 4), [draw.randrange(500, 900) for _ in range(3)]
                phrase = LEAD_IN + [(pitch, gap, 200) for pitch, gap in zip(pitches, [300] + gaps)]
                stops = [(REPLY_START + draw.randrange(sum(gaps)), kind, draw.choice([40, 300, 1000])) for _ in range(2)]
                recording = self.record(7, CALL + stops, [phrase])
                onsets = recording.onsets(AUDIBLE)[1:]
                self.assertEqual(len(onsets), len(pitches))
                for start, pitch in zip(onsets, pitches):
                    self.assertAlmostEqual(recording.frequency(start + 60) / HERTZ[pitch], 1, delta=0.01)
                extra = [later - start - gap for start, later, gap in zip(onsets, onsets[1:], gaps)]
                self.assertGreaterEqual(min(extra), -10, extra)
                self.assertLessEqual(sum(extra), sum(length for _, _, length in stops) + 10, extra)

    def test_a_reply_can_be_silenced_to_its_end_after_the_sound_card_stood_still(self):
        phrase = LEAD_IN + [(64, 300, 200), (67, 1000, 200), (71, 600, 2000)]
        cut, ways = REPLY_START + 2800, [("key", "down", "Escape"), ("activate", "Erase phrase 1")]
        for kind, event in itertools.product(("freeze", "sleep", "hiccup"), ways):
            with self.subTest(kind=kind, event=event):
                stops = [(REPLY_START + 100, kind, 3000), (REPLY_START + 1100, kind, 3000)]
                recording = self.record(5, CALL + stops + [(cut, *event)], [phrase])
                self.assertGreater(recording.peak(cut - 30, cut), AUDIBLE)
                self.assertLess(recording.peak(cut + 150, 5000), SILENT)


if __name__ == "__main__":
    unittest.main()
