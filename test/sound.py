#!/usr/bin/env -S python3 -B
"""Listens to the built page. `stet test --scripts` runs this. Times are in milliseconds."""
import itertools
import math
import unittest

from studio import StudioCase

# The eighteen keys, from middle C up, with their frequencies from a table of concert pitch.
KEYS = [f"Key{letter}" for letter in "AWSEDFTGYHUJKOLP"] + ["Semicolon", "Quote"]
HERTZ = [
    261.63, 277.18, 293.66, 311.13, 329.63, 349.23, 369.99, 392.00, 415.30,
    440.00, 466.16, 493.88, 523.25, 554.37, 587.33, 622.25, 659.26, 698.46,
]

# Levels are shares of the most that a loudspeaker can play.
AUDIBLE, SILENT = 0.02, 0.001


def press(key, start, end):
    return [(start, "down", key), (end, "up", key)]


# A single C, whose reply begins after the usual pause of 1.2 seconds.
CALL, REPLY_START = press("KeyA", 100, 300), 1500

# The reply to that is E, G, B and D, which pile up. By CUT, E and G are sounding, the synthesizer
# has been given B but hasn't begun it, and D is still to come.
PILE = [(60, 0, 100), (64, 300, 4000), (67, 100, 4000), (71, 500, 4000), (74, 600, 4000)]
CUT = REPLY_START + 560

# This C is let go at once, so it joins no chord, and the call leads to whatever comes after it.
LEAD_IN = [(60, 0, 0)]


class Sound(StudioCase):
    def assert_in_tune(self, recording, start, hertz):
        heard = recording.frequency(start)
        cents = 1200 * math.log2(heard / hertz)
        self.assertLess(abs(cents), 2, f"heard {heard:.2f} Hz in place of {hertz}")

    def test_every_key_is_in_tune(self):
        starts = [100 + 600 * i for i in range(len(KEYS))]
        steps = [step for key, at in zip(KEYS, starts) for step in press(key, at, at + 500)]
        recording = self.studio.record(11, steps)
        for start, hertz in zip(starts, HERTZ):
            self.assert_in_tune(recording, start + 240, hertz)

    def test_every_note_of_the_mirror_is_in_tune(self):
        scale = [(pitch, 600, 500) for pitch in [*range(60, 78), 60]]
        recording = self.studio.record(13, CALL, [scale])
        for i, hertz in enumerate(HERTZ[1:] + HERTZ[:1]):
            self.assert_in_tune(recording, REPLY_START + 600 * i + 240, hertz)

    def test_a_key_sounds_until_it_is_let_go(self):
        recording = self.studio.record(3, press("KeyH", 100, 1600))
        self.assertLess(recording.peak(0, 100), SILENT)
        self.assertGreater(recording.peak(100, 130), AUDIBLE)
        self.assertGreater(recording.peak(1570, 1600), AUDIBLE)
        self.assertLess(recording.peak(2100, 3000), SILENT)

    def test_a_reply_sounds_in_her_rhythm(self):
        recording = self.studio.record(6, CALL, [[(60, 0, 100), (64, 300, 200), (67, 1000, 1500)]])
        for offset, hold in [(0, 200), (1000, 1500)]:
            start, end = REPLY_START + offset, REPLY_START + offset + hold
            self.assertLess(recording.peak(start - 200, start), SILENT)
            self.assertGreater(recording.peak(start, start + 30), AUDIBLE)
            self.assertGreater(recording.peak(end - 30, end), AUDIBLE)
            self.assertLess(recording.peak(end + 600, end + 800), SILENT)

    def test_a_reply_goes_on_note_by_note_after_the_page_was_frozen(self):
        scale = [(pitch, 600, 500) for pitch in range(60, 66)]
        recording = self.studio.record(8, CALL + [(REPLY_START + 100, "stall", 3400)], [scale])
        for i, hertz in enumerate(HERTZ[2:6]):
            self.assert_in_tune(recording, REPLY_START + 3500 + 600 * i + 240, hertz)

    def test_a_stall_lengthens_one_gap_at_most_and_no_note_is_hurried_or_lost(self):
        # The phrase is played again, and then the reply goes round it, from its second note.
        phrase = [(pitch, 500, 100) for pitch in (60, 64, 67, 60)]
        gaps = [500, 500, 500, 600, 500, 500]
        for start, length in itertools.product((200, 1050, 1900, 2400), (60, 450, 1700)):
            with self.subTest(start=start, length=length):
                steps = [(100, "click", "Play phrase 1"), (start, "stall", length)]
                onsets = self.studio.record(6, steps, [phrase]).onsets(AUDIBLE)
                self.assertGreater(len(onsets), len(gaps))
                extra = sorted(b - a - gap for a, b, gap in zip(onsets, onsets[1:], gaps))
                self.assertTrue(all(abs(it) <= 15 for it in extra[:-1]), extra)
                self.assertTrue(-15 <= extra[-1] <= length, extra)

    def test_a_reply_that_is_left_alone_sounds_on(self):
        recording = self.studio.record(4, CALL, [PILE])
        self.assertGreater(recording.peak(CUT + 150, CUT + 200), AUDIBLE)
        self.assertGreater(recording.peak(3950, 4000), AUDIBLE)

    def test_escape_or_an_erasure_silences_a_reply_at_once(self):
        for step in [(CUT, "down", "Escape"), (CUT, "click", "Erase phrase 1")]:
            with self.subTest(step):
                recording = self.studio.record(4, CALL + [step], [PILE])
                self.assertGreater(recording.peak(CUT - 30, CUT), AUDIBLE)
                self.assertLess(recording.peak(CUT + 150, 4000), SILENT)

    def test_an_erasure_silences_a_note_that_is_dying_away(self):
        run, cut = [(pitch, 200, 110) for pitch in range(60, 70)], REPLY_START + 520
        recording = self.studio.record(3, CALL + [(cut, "click", "Erase phrase 1")], [run])
        self.assertGreater(recording.peak(cut - 30, cut), AUDIBLE)
        self.assertLess(recording.peak(cut + 150, 3000), SILENT)

    def test_a_reply_is_silenced_at_any_point_in_the_life_of_a_note(self):
        for hold, offset in itertools.product((10, 110, 190), range(400, 600, 40)):
            with self.subTest(hold=hold, offset=offset):
                run, cut = [(pitch, 200, hold) for pitch in range(60, 70)], REPLY_START + offset
                recording = self.studio.record(3, CALL + [(cut, "down", "Escape")], [run])
                self.assertGreater(recording.peak(cut - 30, cut), AUDIBLE)
                self.assertLess(recording.peak(cut + 150, 3000), SILENT)

    def test_an_erasure_silences_a_phrase_that_is_being_played_again(self):
        steps = [(100, "click", "Play phrase 1"), (960, "click", "Erase phrase 1")]
        recording = self.studio.record(3, steps, [PILE])
        self.assertGreater(recording.peak(930, 960), AUDIBLE)
        self.assertLess(recording.peak(1110, 3000), SILENT)

    def test_playing_over_a_reply_leaves_only_her_own_note(self):
        recording = self.studio.record(4, CALL + press("Quote", CUT, CUT + 500), [PILE])
        self.assert_in_tune(recording, CUT + 240, HERTZ[-1])
        self.assertLess(recording.peak(CUT + 1100, 4000), SILENT)

    def test_the_reply_after_an_interruption_sounds(self):
        steps = CALL + [(CUT, "down", "Escape")] + press("KeyJ", 2400, 2600)
        recording = self.studio.record(5, steps, [PILE])
        self.assert_in_tune(recording, 2600 + 1200 + 240, HERTZ[14])

    def test_a_repeat_sounds_as_its_reply_did(self):
        phrase = [(60, 0, 100), (64, 300, 500), (67, 900, 100), (71, 600, 500)]
        again = REPLY_START + 3000
        recording = self.studio.record(8, CALL + press("Backspace", again, again + 50), [phrase])
        onsets = recording.onsets(AUDIBLE)[1:]
        self.assertEqual(len(onsets), 6)
        for first, second in zip(onsets, onsets[3:]):
            self.assertAlmostEqual(second - first, 3000, delta=15)
        self.assert_in_tune(recording, again + 240, HERTZ[4])
        for time in range(0, 2400, 100):
            first = recording.peak(REPLY_START + time + 20, REPLY_START + time + 80)
            self.assertAlmostEqual(recording.peak(again + time + 20, again + time + 80), first, delta=0.01)

    def test_a_chord_does_not_clip_and_its_echo_dies_away(self):
        steps = [step for key in ["KeyA", "KeyD", "KeyG", "KeyK"] for step in press(key, 100, 600)]
        recording = self.studio.record(4, steps, has_echo=True)
        self.assertLess(recording.peak(0, 4000), 1)
        self.assertGreater(recording.peak(1450, 1750), SILENT)
        self.assertLess(recording.peak(3000, 4000), SILENT)

    def test_a_reply_to_a_chord_does_not_clip(self):
        chord = [(pitch, 3, 1500) for pitch in (60, 64, 67, 72)]
        phrase = LEAD_IN + chord + chord[::-1]
        recording = self.studio.record(4, CALL, [phrase], has_echo=True, is_stereo=True)
        self.assertGreater(recording.peak(REPLY_START, 4000), AUDIBLE)
        self.assertLess(recording.peak(0, 4000), 1)

    def test_no_pile_of_notes_clips_in_either_voice(self):
        starts = {"reply": CALL, "replay": [(100, "click", "Play phrase 1")]}
        piles = {"unison": [60] * 54, "chord": [60, 64, 67] * 18, "cluster": [*range(60, 78)] * 3}
        for start, pile, gap in itertools.product(starts, piles, (0, 30)):
            with self.subTest(start=start, pile=pile, gap=gap):
                phrase = LEAD_IN + [(pitch, gap, 2000) for pitch in piles[pile]]
                recording = self.studio.record(3, starts[start], [phrase], has_echo=True, is_stereo=True)
                self.assertTrue(AUDIBLE < (peak := recording.peak(0, 3000)) < 1, peak)
                self.assertGreater(recording.peak(REPLY_START, 3000), AUDIBLE)


if __name__ == "__main__":
    unittest.main()
