#!/usr/bin/env -S python3 -B
"""Listens to the built page. `stet test --scripts` runs this. Times are in milliseconds."""
import itertools
import unittest

from studio.booth import CALL, LEAD_IN, REPLY_START, BoothCase
from studio.recording import AUDIBLE, SILENT
from studio.tunes import A4, B4, C4, C5, D5, E4, F5, G4, PITCHES, press

# The reply to CALL is E, G, B and D, which pile up. By CUT, E and G are sounding, the synthesizer
# has been given B but hasn't begun it, and D is still to come.
PILE = [(60, 0, 100), (64, 300, 4000), (67, 100, 4000), (71, 500, 4000), (74, 600, 4000)]
CUT = REPLY_START + 560


class Sound(BoothCase):
    def test_every_key_is_in_tune(self):
        starts = {pitch: 100 + 600 * i for i, pitch in enumerate(PITCHES)}
        recording = self.record(11, [it for pitch, at in starts.items() for it in press(pitch, at, at + 500)])
        for pitch, start in starts.items():
            self.assert_in_tune(recording, start + 240, pitch)

    def test_every_note_of_the_mirror_is_in_tune(self):
        scale = [(pitch, 600, 500) for pitch in [*PITCHES, C4]]
        recording = self.record(13, CALL, [scale])
        for i, (pitch, _, _) in enumerate(scale[1:]):
            self.assert_in_tune(recording, REPLY_START + 600 * i + 240, pitch)

    def test_a_key_sounds_until_it_is_let_go(self):
        recording = self.record(3, press(A4, 100, 1600))
        self.assertLess(recording.peak(0, 100), SILENT)
        self.assertGreater(recording.peak(100, 130), AUDIBLE)
        self.assertGreater(recording.peak(1570, 1600), AUDIBLE)
        self.assertLess(recording.peak(2100, 3000), SILENT)

    def test_a_reply_sounds_in_her_rhythm(self):
        recording = self.record(6, CALL, [[(60, 0, 100), (64, 300, 200), (67, 1000, 1500)]])
        for offset, hold in [(0, 200), (1000, 1500)]:
            start, end = REPLY_START + offset, REPLY_START + offset + hold
            self.assertLess(recording.peak(start - 200, start), SILENT)
            self.assertGreater(recording.peak(start, start + 30), AUDIBLE)
            self.assertGreater(recording.peak(end - 30, end), AUDIBLE)
            self.assertLess(recording.peak(end + 600, end + 800), SILENT)

    def test_a_reply_that_is_left_alone_sounds_on(self):
        recording = self.record(4, CALL, [PILE])
        self.assertGreater(recording.peak(CUT + 150, CUT + 200), AUDIBLE)
        self.assertGreater(recording.peak(3950, 4000), AUDIBLE)

    def test_escape_or_an_erasure_silences_a_reply_at_once(self):
        for event in [(CUT, "key", "down", "Escape"), (CUT, "activate", "Erase phrase 1")]:
            with self.subTest(event):
                recording = self.record(4, CALL + [event], [PILE])
                self.assertGreater(recording.peak(CUT - 30, CUT), AUDIBLE)
                self.assertLess(recording.peak(CUT + 150, 4000), SILENT)

    def test_an_erasure_silences_a_note_that_is_dying_away(self):
        run, cut = [(pitch, 200, 110) for pitch in range(60, 70)], REPLY_START + 520
        recording = self.record(3, CALL + [(cut, "activate", "Erase phrase 1")], [run])
        self.assertGreater(recording.peak(cut - 30, cut), AUDIBLE)
        self.assertLess(recording.peak(cut + 150, 3000), SILENT)

    def test_a_reply_is_silenced_at_any_point_in_the_life_of_a_note(self):
        for hold, offset in itertools.product((10, 110, 190), range(400, 600, 40)):
            with self.subTest(hold=hold, offset=offset):
                run, cut = [(pitch, 200, hold) for pitch in range(60, 70)], REPLY_START + offset
                recording = self.record(3, CALL + [(cut, "key", "down", "Escape")], [run])
                self.assertGreater(recording.peak(cut - 30, cut), AUDIBLE)
                self.assertLess(recording.peak(cut + 150, 3000), SILENT)

    def test_an_erasure_silences_a_phrase_that_is_being_played_again(self):
        events = [(100, "activate", "Play phrase 1"), (960, "activate", "Erase phrase 1")]
        recording = self.record(3, events, [PILE])
        self.assertGreater(recording.peak(930, 960), AUDIBLE)
        self.assertLess(recording.peak(1110, 3000), SILENT)

    def test_playing_over_a_reply_leaves_only_her_own_note(self):
        recording = self.record(4, CALL + press(F5, CUT, CUT + 500), [PILE])
        self.assert_in_tune(recording, CUT + 240, F5)
        self.assertLess(recording.peak(CUT + 1100, 4000), SILENT)

    def test_the_reply_after_an_interruption_sounds(self):
        events = CALL + [(CUT, "key", "down", "Escape")] + press(B4, 2400, 2600)
        recording = self.record(5, events, [PILE])
        self.assert_in_tune(recording, 2600 + 1200 + 240, D5)

    def test_a_repeat_sounds_as_its_reply_did(self):
        phrase = [(60, 0, 100), (64, 300, 500), (67, 900, 100), (71, 600, 500)]
        again = REPLY_START + 3000
        recording = self.record(8, CALL + press("Backspace", again, again + 50), [phrase])
        onsets = recording.onsets(AUDIBLE)[1:]
        self.assertEqual(len(onsets), 6)
        for first, second in zip(onsets, onsets[3:]):
            self.assertAlmostEqual(second - first, 3000, delta=15)
        self.assert_in_tune(recording, again + 240, E4)
        for time in range(0, 2400, 100):
            first = recording.peak(REPLY_START + time + 20, REPLY_START + time + 80)
            self.assertAlmostEqual(recording.peak(again + time + 20, again + time + 80), first, delta=0.01)

    def test_a_chord_does_not_clip_and_its_echo_dies_away(self):
        events = [event for pitch in (C4, E4, G4, C5) for event in press(pitch, 100, 600)]
        recording = self.record(4, events, has_echo=True)
        self.assertLess(recording.peak(0, 4000), 1)
        self.assertGreater(recording.peak(1450, 1750), SILENT)
        self.assertLess(recording.peak(3000, 4000), SILENT)

    def test_a_reply_to_a_chord_does_not_clip(self):
        chord = [(pitch, 3, 1500) for pitch in (60, 64, 67, 72)]
        phrase = LEAD_IN + chord + chord[::-1]
        recording = self.record(4, CALL, [phrase], has_echo=True, is_stereo=True)
        self.assertGreater(recording.peak(REPLY_START, 4000), AUDIBLE)
        self.assertLess(recording.peak(0, 4000), 1)

    def test_no_pile_of_notes_clips_in_either_voice(self):
        starts = {"reply": CALL, "replay": [(100, "activate", "Play phrase 1")]}
        piles = {"unison": [60] * 54, "chord": [60, 64, 67] * 18, "cluster": [*range(60, 78)] * 3}
        for start, pile, gap in itertools.product(starts, piles, (0, 30)):
            with self.subTest(start=start, pile=pile, gap=gap):
                phrase = LEAD_IN + [(pitch, gap, 2000) for pitch in piles[pile]]
                recording = self.record(3, starts[start], [phrase], has_echo=True, is_stereo=True)
                self.assertTrue(AUDIBLE < (peak := recording.peak(0, 3000)) < 1, peak)
                self.assertGreater(recording.peak(REPLY_START, 3000), AUDIBLE)


if __name__ == "__main__":
    unittest.main()
