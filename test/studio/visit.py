"""Plays the built page on the real clock. Times are in milliseconds."""
import math
import time

from .page import BrowserCase, Page, button
from .tunes import WHITE_KEYS, script_that_keeps

# Notes each tone that's given to Web Audio. A tone is two waves, of which the first has its pitch.
SPY = """
window.waves = [];
window.endless = new Set();
const { start, stop } = OscillatorNode.prototype;
OscillatorNode.prototype.stop = function (time) {
  endless.delete(this);
  stop.call(this, time);
};
OscillatorNode.prototype.start = function (time) {
  window.audio = this.context;
  waves.push([this.frequency.value, time * 1000]);
  endless.add(this);
  start.call(this, time);
};
"""

# A point near the front of each white key.
KEY_POINTS = """[...document.querySelectorAll(".key:not(.black)")]
  .map((key) => key.getBoundingClientRect())
  .map((box) => ({ x: box.x + box.width / 2, y: box.y + box.height * 0.8 }))"""


class Visit(Page):
    def __init__(self, browser):
        super().__init__(browser)
        self.wait_for(lambda: self.read("!!document.querySelector('.key')"))
        self.points = dict(zip(WHITE_KEYS, self.read(KEY_POINTS)))
        assert self.points, "the page didn't open"

    def perform(self, events):
        """Sends each event on time, whether or not the page has taken the one before."""
        # A page that's stalled couldn't say where its buttons are.
        self.boxes = {
            event[2]: self.read(f"{button(event[2])}.getBoundingClientRect()")
            for event in events if event[1] == "click"
        }
        self.began = time.time()
        super().perform(events)

    def run_until(self, at):
        self.stamp = self.began + at / 1000
        time.sleep(max(0, self.stamp - time.time()))

    def dispatch(self, method, **params):
        """It's stamped with its event's time, as a real device stamps its own."""
        self.browser.post(method, timestamp=self.stamp, **params)

    def stall(self, length):
        script = f"for (const end = performance.now() + {length}; performance.now() < end;);"
        self.browser.post("Runtime.evaluate", expression=script)

    def mouse(self, direction, pitch):
        kind = {"down": "mousePressed", "move": "mouseMoved", "up": "mouseReleased"}[direction]
        self.dispatch("Input.dispatchMouseEvent", type=kind, button="left", **self.points[pitch])

    def finger(self, direction, pitch, first_pitch=None):
        """A finger is known by the key that it came down on."""
        kind = {"down": "touchStart", "move": "touchMove", "up": "touchEnd"}[direction]
        point = {"id": first_pitch or pitch, **self.points[pitch]}
        self.dispatch("Input.dispatchTouchEvent", type=kind, touchPoints=[point])

    def click(self, name):
        box = self.boxes[name]
        point = {"x": box["x"] + box["width"] / 2, "y": box["y"] + box["height"] / 2}
        for kind in ("mousePressed", "mouseReleased"):
            self.dispatch("Input.dispatchMouseEvent", type=kind, button="left", clickCount=1, **point)

    def hover(self, pitch):
        self.dispatch("Input.dispatchMouseEvent", type="mouseMoved", **self.points[pitch])

    def wait(self):
        pass

    def tell(self, name):
        """Sends the page this event of the window's, and none of those that often come with it."""
        self.browser.evaluate(f"dispatchEvent(new Event('{name}'))")

    def leave(self):
        """Goes to another page in this tab."""
        self.browser.evaluate("window.hasLeft = true")
        self.browser.send("Page.navigate", url=f"{self.browser.address}elsewhere")

    def come_back(self):
        history = self.browser.send("Page.getNavigationHistory")
        self.browser.send("Page.navigateToHistoryEntry", entryId=history["entries"][-2]["id"])
        self.browser.receive(lambda it: it.get("params", {}).get("frame", {}).get("url") == self.browser.address)
        assert self.read("'hasLeft' in window"), "the browser loaded the page afresh"

    def freeze(self):
        self.browser.send("Page.setWebLifecycleState", state="frozen")

    def thaw(self):
        self.browser.send("Page.setWebLifecycleState", state="active")

    def saved(self):
        """Each kept phrase, as (pitch, gap, hold) for each note."""
        memory = self.read("JSON.parse(localStorage['stet-account/:unsent/phrases'] ?? '{}')")
        return [
            [(it["pitch"], it["gap"], it["hold"]) for it in phrase["notes"]]
            for phrase in memory.get("phrases", [])
        ]

    def tones(self):
        """Each tone's pitch and its start on the sound card's clock, in the order that they begin."""
        tones = [(round(69 + 12 * math.log2(hertz / 440)), start) for hertz, start in self.read("waves")[::2]]
        return sorted(tones, key=lambda tone: tone[1])

    def pitches(self):
        return [pitch for pitch, _ in self.tones()]

    def keys_down(self):
        """How many keys are drawn as down, and how many are sounding with no end set."""
        return self.read("[document.querySelectorAll('.key.down').length, endless.size / 2]")

    def caption(self):
        return self.read("document.querySelector('.caption').textContent")

    def wait_for_caption(self, opening):
        self.wait_for(lambda: self.caption().startswith(opening))


class VisitCase(BrowserCase):
    def visit(self, *phrases):
        """Closes the last visit, and opens the page with storage of its own and these phrases kept."""
        self.browser.open_afresh(script_that_keeps(phrases) + SPY)
        return Visit(self.browser)

    def assert_saved(self, visit, *phrases):
        """A saved time may be 2 ms from the browser's own."""
        visit.wait_for(lambda: len(visit.saved()) >= len(phrases))
        saved = visit.saved()
        self.assertEqual(*([[note[0] for note in it] for it in side] for side in (saved, phrases)))
        for kept, played in zip(saved, phrases):
            error = max(abs(a - b) for pair in zip(kept, played) for a, b in zip(*pair))
            self.assertLessEqual(error, 2, f"saved {kept} in place of {played}")
