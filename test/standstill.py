#!/usr/bin/env -S python3 -B
"""Listens to a reply while the page or the sound card stands still. Times are in milliseconds."""
import itertools
import random
import unittest

from studio.booth import CALL, LEAD_IN, REPLY_START, BoothCase
from studio.recording import AUDIBLE, SILENT
from studio.tunes import HERTZ


class Standstill(BoothCase):
    def test_a_reply_goes_on_note_by_note_after_a_stall(self):
        scale = [(pitch, 600, 500) for pitch in range(60, 66)]
        recording = self.record(8, CALL + [(REPLY_START + 100, "stall", 3400)], [scale])
        for i, (pitch, _, _) in enumerate(scale[2:]):
            self.assert_in_tune(recording, REPLY_START + 3500 + 600 * i + 240, pitch)

    def test_a_stall_lengthens_one_gap_at_most_and_no_note_is_hurried_or_lost(self):
        # The phrase is played again, and then the reply goes round it, from its second note.
        phrase = [(pitch, 500, 100) for pitch in (60, 64, 67, 60)]
        gaps = [500, 500, 500, 600, 500, 500]
        for start, length in itertools.product((200, 1050, 1900, 2400), (60, 450, 1700)):
            with self.subTest(start=start, length=length):
                events = [(100, "activate", "Play phrase 1"), (start, "stall", length)]
                onsets = self.record(6, events, [phrase]).onsets(AUDIBLE)
                self.assertGreater(len(onsets), len(gaps))
                extra = sorted(b - a - gap for a, b, gap in zip(onsets, onsets[1:], gaps))
                self.assertTrue(all(abs(it) <= 15 for it in extra[:-1]), extra)
                self.assertTrue(-15 <= extra[-1] <= length, extra)

    def test_no_gap_is_cut_short_whichever_clock_stops_and_whenever(self):
        for seed, kind in enumerate(["stall", "sleep", "freeze", "hiccup"] * 4):
            with self.subTest(seed=seed, kind=kind):
                draw = random.Random(seed)
                pitches, gaps = draw.sample(range(61, 78), 4), [draw.randrange(500, 900) for _ in range(3)]
                phrase = LEAD_IN + [(pitch, gap, 200) for pitch, gap in zip(pitches, [300] + gaps)]
                stops = [(REPLY_START + draw.randrange(sum(gaps)), kind, draw.choice([40, 300, 1000])) for _ in range(2)]
                recording = self.record(7, CALL + stops, [phrase])
                onsets = recording.onsets(AUDIBLE)[1:]
                self.assertEqual(len(onsets), len(pitches))
                for start, pitch in zip(onsets, pitches):
                    self.assertAlmostEqual(recording.frequency(start + 60) / HERTZ[pitch], 1, delta=0.01)
                extra = [later - start - gap for start, later, gap in zip(onsets, onsets[1:], gaps)]
                self.assertGreaterEqual(min(extra), -10, extra)
                self.assertLessEqual(sum(extra), sum(length for _, _, length in stops) + 10, extra)

    def test_a_reply_can_be_silenced_to_its_end_after_the_sound_card_stood_still(self):
        phrase = LEAD_IN + [(64, 300, 200), (67, 1000, 200), (71, 600, 2000)]
        cut, ways = REPLY_START + 2800, [("key", "down", "Escape"), ("activate", "Erase phrase 1")]
        for kind, event in itertools.product(("freeze", "sleep", "hiccup"), ways):
            with self.subTest(kind=kind, event=event):
                stops = [(REPLY_START + 100, kind, 3000), (REPLY_START + 1100, kind, 3000)]
                recording = self.record(5, CALL + stops + [(cut, *event)], [phrase])
                self.assertGreater(recording.peak(cut - 30, cut), AUDIBLE)
                self.assertLess(recording.peak(cut + 150, 5000), SILENT)


if __name__ == "__main__":
    unittest.main()
