"""Plays the built page on the real clock. Times are in milliseconds."""
import json
import math
import time

from . import StudioCase, saved_text

C4, D4, E4, F4, G4, A4, B4, C5, D5 = 60, 62, 64, 65, 67, 69, 71, 72, 74
CODES = dict(zip((C4, D4, E4, F4, G4, A4, B4, C5, D5), (f"Key{it}" for it in "ASDFGHJKL")))

# Notes each tone that's given to Web Audio. A tone is two waves, of which the first has its pitch.
SPY = """
window.waves = [];
window.endless = new Set();
const { start, stop } = OscillatorNode.prototype;
OscillatorNode.prototype.stop = function (time) {
  endless.delete(this);
  stop.call(this, time);
};
OscillatorNode.prototype.start = function (time) {
  window.audio = this.context;
  waves.push([this.frequency.value, time * 1000]);
  endless.add(this);
  start.call(this, time);
};
"""

# A point near the front of each white key.
KEY_POINTS = """[...document.querySelectorAll(".key:not(.black)")]
  .map((key) => key.getBoundingClientRect())
  .map((box) => ({ x: box.x + box.width / 2, y: box.y + box.height * 0.8 }))"""


def tune(*steps):
    """Each step is a pitch, or a list of them for a chord. Gives (pitch, gap, hold) for each note."""
    chords = [step if isinstance(step, list) else [step] for step in steps]
    notes = [(pitch, 10 if i else 300, 200) for chord in chords for i, pitch in enumerate(chord)]
    return [(notes[0][0], 0, 200), *notes[1:]]


def moves(notes, grip="key", start=0):
    """The steps by which a "key", a "finger" or the "mouse" plays these notes."""
    steps = []
    for pitch, gap, hold in notes:
        start += gap
        steps += [(start, grip, "down", pitch), (start + hold, grip, "up", pitch)]
    return steps


class Visit:
    def __init__(self, studio):
        self.studio = studio
        self.wait_for(lambda: self.read("!!document.querySelector('.key')"))
        self.points = dict(zip(CODES, self.read(KEY_POINTS)))

    def read(self, script):
        return json.loads(self.studio.evaluate(f"JSON.stringify({script})"))

    def wait_for(self, condition):
        deadline = time.monotonic() + 20
        while not condition() and time.monotonic() < deadline:
            time.sleep(0.02)

    def perform(self, steps):
        """Sends each step on time, whether or not the page has taken the one before.

        A step is its time, the name of one of the next methods, and that method's arguments.
        Each event is stamped with its step's time, as a real device stamps its own.
        """
        self.boxes = {
            step[2]: self.read(f"document.querySelector('{step[2]}').getBoundingClientRect()")
            for step in steps if step[1] == "click"
        }
        began = time.time()
        for at, method, *arguments in sorted(steps, key=lambda step: step[0]):
            self.stamp = began + at / 1000
            time.sleep(max(0, self.stamp - time.time()))
            getattr(self, method)(*arguments)

    def key(self, direction, pitch_or_code):
        code = CODES.get(pitch_or_code, pitch_or_code)
        kind = {"down": "rawKeyDown", "up": "keyUp"}[direction]
        self.studio.post("Input.dispatchKeyEvent", type=kind, code=code, key=code, timestamp=self.stamp)

    def mouse(self, direction, pitch):
        kind = {"down": "mousePressed", "move": "mouseMoved", "up": "mouseReleased"}[direction]
        self.studio.post(
            "Input.dispatchMouseEvent", type=kind, button="left", timestamp=self.stamp, **self.points[pitch])

    def finger(self, direction, pitch, first_pitch=None):
        """A finger is known by the key that it came down on."""
        kind = {"down": "touchStart", "move": "touchMove", "up": "touchEnd"}[direction]
        point = {"id": first_pitch or pitch, **self.points[pitch]}
        self.studio.post("Input.dispatchTouchEvent", type=kind, touchPoints=[point], timestamp=self.stamp)

    def click(self, selector):
        box = self.boxes[selector]
        for kind in ("mousePressed", "mouseReleased"):
            self.studio.post(
                "Input.dispatchMouseEvent", type=kind, button="left", clickCount=1, timestamp=self.stamp,
                x=box["x"] + box["width"] / 2, y=box["y"] + box["height"] / 2)

    def wait(self):
        pass

    def busy(self, length):
        script = f"for (const end = performance.now() + {length}; performance.now() < end;);"
        self.studio.post("Runtime.evaluate", expression=script)

    def hover(self, pitch):
        self.studio.post("Input.dispatchMouseEvent", type="mouseMoved", timestamp=self.stamp, **self.points[pitch])

    def tell(self, name):
        """Sends the page this event of the window's, and none of those that often come with it."""
        self.studio.evaluate(f"dispatchEvent(new Event('{name}'))")

    def leave(self):
        """Goes to another page in this tab."""
        self.studio.evaluate("window.hasLeft = true")
        self.studio.send("Page.navigate", url=f"{self.studio.address}elsewhere")

    def come_back(self):
        history = self.studio.send("Page.getNavigationHistory")
        self.studio.send("Page.navigateToHistoryEntry", entryId=history["entries"][-2]["id"])
        self.studio.receive(lambda it: it.get("params", {}).get("frame", {}).get("url") == self.studio.address)
        assert self.read("'hasLeft' in window"), "the browser loaded the page afresh"

    def freeze(self):
        self.studio.send("Page.setWebLifecycleState", state="frozen")

    def thaw(self):
        self.studio.send("Page.setWebLifecycleState", state="active")

    def saved(self):
        """Each kept phrase, as (pitch, gap, hold) for each note."""
        memory = self.read("JSON.parse(localStorage['stet-account/:unsent/phrases'] ?? '{}')")
        return [
            [(it["pitch"], it["gap"], it["hold"]) for it in phrase["notes"]]
            for phrase in memory.get("phrases", [])
        ]

    def tones(self):
        """Each tone's pitch and its start on the sound card's clock, in the order that they begin."""
        tones = [(round(69 + 12 * math.log2(hertz / 440)), start) for hertz, start in self.read("waves")[::2]]
        return sorted(tones, key=lambda tone: tone[1])

    def pitches(self):
        return [pitch for pitch, _ in self.tones()]

    def keys_down(self):
        """How many keys are drawn as down, and how many are sounding with no end set."""
        return self.read("[document.querySelectorAll('.key.down').length, endless.size / 2]")

    def caption(self):
        return self.read("document.querySelector('.caption').textContent")

    def wait_for_caption(self, opening):
        self.wait_for(lambda: self.caption().startswith(opening))


class VisitCase(StudioCase):
    def visit(self, *phrases):
        """Closes the last visit, and opens the page with storage of its own and these phrases kept."""
        studio = self.studio
        studio.session = None
        for old in studio.send("Target.getBrowserContexts")["browserContextIds"]:
            studio.send("Target.disposeBrowserContext", browserContextId=old)

        # The page takes these in, as it does those that its first version saved.
        keep = f"localStorage.setItem('phrases', {json.dumps(saved_text(phrases))});"
        studio.open_page(first_script=keep + SPY, **studio.send("Target.createBrowserContext"))
        return Visit(studio)

    def assert_saved(self, visit, *phrases):
        """A saved time may be 2 ms from the browser's own."""
        visit.wait_for(lambda: len(visit.saved()) >= len(phrases))
        saved = visit.saved()
        self.assertEqual(*([[note[0] for note in it] for it in side] for side in (saved, phrases)))
        for kept, played in zip(saved, phrases):
            error = max(abs(a - b) for pair in zip(kept, played) for a, b in zip(*pair))
            self.assertLessEqual(error, 2, f"saved {kept} in place of {played}")
