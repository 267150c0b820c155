"""Plays the built page on the clock of booth.js, and records its sound. Times are in milliseconds."""
import array
import base64
import json
import math
import pathlib

from .page import BrowserCase, Page
from .recording import RATE, Recording
from .tunes import C4, HERTZ, press, script_that_keeps

# A single C, whose reply begins after the usual pause of 1.2 seconds.
CALL, REPLY_START = press(C4, 100, 300), 1500

# This C is let go at once, so it joins no chord, and the call leads to whatever comes after it.
LEAD_IN = [(C4, 0, 0)]


class Booth(Page):
    """The sound card stands still in a sleep, a freeze or a hiccup, so those aren't in the recording."""

    def run_until(self, at):
        self.browser.evaluate(f"booth.runUntil({at})")

    def dispatch(self, method, **params):
        self.browser.send(method, **params)

    def stall(self, length):
        self.browser.evaluate(f"booth.stall({length})")

    def sleep(self, length):
        """The page stops along with the sound card, and isn't told."""
        self.browser.evaluate(f"booth.sleep({length})")

    def freeze(self, length):
        """The page stops along with the sound card, and is told."""
        self.browser.evaluate(f"booth.freeze({length})")

    def hiccup(self, length):
        """Only the sound card stops."""
        self.browser.evaluate(f"booth.hiccup({length})")

    def finish(self):
        return Recording(array.array("f", base64.b64decode(self.browser.evaluate("booth.finish()"))))


class BoothCase(BrowserCase):
    def record(self, seconds, events, phrases=(), has_echo=False, is_stereo=False):
        """Opens the page with these phrases kept, and performs the events.

        The hall's echo is left out unless it's asked for, so that silence can be measured.
        In stereo, each sample is that of the louder side, which only suits measuring peaks.
        """
        options = json.dumps({"seconds": seconds, "rate": RATE, "hasEcho": has_echo, "isStereo": is_stereo})
        script = pathlib.Path(__file__).with_name("booth.js").read_text()
        self.browser.open_afresh(f"{script_that_keeps(phrases)}{script}openBooth({options})")
        booth = Booth(self.browser)
        booth.perform(events)
        return booth.finish()

    def assert_in_tune(self, recording, start, pitch):
        heard = recording.frequency(start)
        cents = 1200 * math.log2(heard / HERTZ[pitch])
        self.assertLess(abs(cents), 2, f"heard {heard:.2f} Hz in place of {HERTZ[pitch]}")
