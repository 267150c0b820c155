"""Plays the built page. Times are in milliseconds."""
import abc
import json
import os
import time
import unittest

from .chromium import new_profile, run_chromium
from .server import serve
from .tunes import CODES


def button(name):
    """A script that finds the button with this name."""
    return f"""[...document.querySelectorAll("button")]
      .find((it) => (it.ariaLabel ?? it.textContent.trim()) == "{name}")"""


class Page(abc.ABC):
    """The page that's open in a browser. A subclass supplies the clock."""

    def __init__(self, browser):
        self.browser = browser

    @abc.abstractmethod
    def run_until(self, at):
        """Lets time pass, up to that of the next event."""

    @abc.abstractmethod
    def dispatch(self, method, **params):
        """Gives the page some input, at that time."""

    @abc.abstractmethod
    def stall(self, length):
        """The page can do nothing for this long, and the sound card carries on."""

    def perform(self, events):
        for at, method, *arguments in sorted(events, key=lambda event: event[0]):
            self.run_until(at)
            getattr(self, method)(*arguments)

    def key(self, direction, pitch_or_code):
        code = CODES.get(pitch_or_code, pitch_or_code)
        kind = {"down": "rawKeyDown", "up": "keyUp"}[direction]
        self.dispatch("Input.dispatchKeyEvent", type=kind, code=code, key=code)

    def activate(self, name):
        """Presses a button once it's there, with no pointer."""
        self.wait_for(lambda: self.read(f"!!{button(name)}"))
        self.browser.evaluate(f"{button(name)}.click()")

    def read(self, script):
        return json.loads(self.browser.evaluate(f"JSON.stringify({script})"))

    def wait_for(self, condition):
        deadline = time.monotonic() + 20
        while not condition() and time.monotonic() < deadline:
            time.sleep(0.02)


class BrowserCase(unittest.TestCase):
    """Its tests share one browser."""

    @classmethod
    def setUpClass(cls):
        address = cls.enterClassContext(serve(os.environ["SITE"]))
        profile = cls.enterClassContext(new_profile())
        cls.browser = cls.enterClassContext(run_chromium(profile, address))
