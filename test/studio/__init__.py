"""Drives the built page in Chromium, and can record what it sends to the loudspeaker."""
import array
import base64
import cmath
import contextlib
import functools
import http.server
import json
import math
import os
import pathlib
import shutil
import signal
import subprocess
import tempfile
import threading
import unittest

RATE = 32000


class Recording:
    """Times are in milliseconds since the page opened, and samples run from -1 to 1."""

    def __init__(self, samples):
        self.samples = samples

    def between(self, start, end):
        part = self.samples[start * RATE // 1000:end * RATE // 1000]
        assert len(part) == (end - start) * RATE // 1000, "that's past the end of the recording"
        return part

    def peak(self, start, end):
        return max(map(abs, self.between(start, end)))

    def onsets(self, loud):
        """When each note begins, to within 5 ms, if they're short and well apart."""
        times, is_sounding = [], False
        for time in range(0, len(self.samples) * 1000 // RATE - 5, 5):
            level = self.peak(time, time + 5)
            if level > loud and not is_sounding:
                times.append(time)
            is_sounding = level > (loud / 2 if is_sounding else loud)
        return times

    def frequency(self, start):
        """The lowest strong partial in the 256 ms from `start`, in hertz."""
        part = self.between(start, start + 256)
        tapered = [x * math.sin(math.pi * i / len(part)) ** 2 for i, x in enumerate(part)]
        sizes = [abs(x) for x in fourier(tapered)[:len(part) // 2]]
        strong = max(sizes) / 5
        assert strong > 1, f"there's no note at {start} ms"
        top = next(i for i in range(1, len(sizes) - 1) if sizes[i] > max(strong, sizes[i + 1]))

        # A parabola through the three tallest bins finds the peak between them.
        left, middle, right = (math.log(size) for size in sizes[top - 1:top + 2])
        return (top + (left - right) / (left - 2 * middle + right) / 2) * RATE / len(part)


def fourier(xs):
    if len(xs) == 1:
        return xs
    evens = fourier(xs[::2])
    odds = [x * cmath.exp(-2j * math.pi * i / len(xs)) for i, x in enumerate(fourier(xs[1::2]))]
    return [a + b for a, b in zip(evens, odds)] + [a - b for a, b in zip(evens, odds)]


def saved_text(phrases):
    return json.dumps({"phrases": [
        {"number": i + 1, "notes": [dict(zip(("pitch", "gap", "hold"), it)) for it in notes]}
        for i, notes in enumerate(phrases)
    ]})


class Studio:
    """Speaks Chromium's DevTools protocol, over a pair of pipes."""

    def __init__(self, browser, address):
        self.browser, self.address = browser, address
        self.last_id, self.session, self.unread = 0, None, bytearray()

    def post(self, method, **params):
        """Doesn't wait for the answer."""
        self.last_id += 1
        message = {"id": self.last_id, "method": method, "params": params}
        if self.session:
            message["sessionId"] = self.session
        self.browser.stdin.write(json.dumps(message).encode() + b"\0")
        self.browser.stdin.flush()

    def send(self, method, **params):
        self.post(method, **params)
        answer = self.receive(lambda it: it.get("id") == self.last_id)
        assert "error" not in answer, answer
        return answer["result"]

    def receive(self, is_wanted):
        while True:
            while b"\0" not in self.unread:
                more = self.browser.stdout.read1()
                assert more, "Chromium has stopped"
                self.unread += more
            text, _, self.unread = self.unread.partition(b"\0")
            if is_wanted(message := json.loads(text)):
                return message

    def evaluate(self, script):
        answer = self.send("Runtime.evaluate", expression=script, awaitPromise=True)
        assert "exceptionDetails" not in answer, answer
        return answer["result"].get("value")

    def open_page(self, first_script="", **options):
        tab = self.send("Target.createTarget", url="about:blank", **options)["targetId"]
        self.session = self.send("Target.attachToTarget", targetId=tab, flatten=True)["sessionId"]
        self.send("Page.enable")
        self.send("Page.addScriptToEvaluateOnNewDocument", source=first_script)
        self.send("Page.navigate", url=self.address)
        self.receive(lambda it: it.get("method") == "Page.loadEventFired")

    def reload(self):
        self.send("Page.reload")
        self.receive(lambda it: it.get("method") == "Page.loadEventFired")

    def move_key(self, direction, code):
        event = {"down": "rawKeyDown", "up": "keyUp"}[direction]
        self.send("Input.dispatchKeyEvent", type=event, code=code, key=code)

    def quit(self):
        """Closes the browser as a person would, so that it saves everything."""
        self.session = None
        self.send("Browser.close")
        self.browser.wait()

    def record(self, seconds, steps, phrases=(), has_echo=False, is_stereo=False):
        """Opens the page with these phrases kept, which are lists of (pitch, gap, hold).

        A step is (time, "down", a key's code), (time, "up", its code) or (time, "click", a label).
        With (time, "stall", a length), the sound card carries on but the page's timers don't.
        With "sleep" both stop, and with "freeze" the page is told so. With "hiccup" only the sound
        card stops. Those three take up none of the recording's time.
        The hall's echo is left out unless it's asked for, so that silence can be measured.
        In stereo, each sample is that of the louder side, which only suits measuring peaks.
        """
        saved = saved_text(phrases)
        options = json.dumps({
            "saved": saved, "seconds": seconds, "rate": RATE, "hasEcho": has_echo, "isStereo": is_stereo,
        })
        booth = pathlib.Path(__file__).with_name("booth.js").read_text()

        # Each recording has storage of its own.
        context = self.send("Target.createBrowserContext")
        self.open_page(first_script=f"{booth}openBooth({options})", **context)
        try:
            for time, kind, target in sorted(steps):
                self.evaluate(f"booth.runUntil({time})")
                if kind == "click":
                    self.evaluate(f"document.querySelector('[aria-label=\"{target}\"]').click()")
                elif kind in ("stall", "sleep", "freeze", "hiccup"):
                    self.evaluate(f"booth.{kind}({target})")
                else:
                    self.move_key(kind, target)
            return Recording(array.array("f", base64.b64decode(self.evaluate("booth.finish()"))))
        finally:
            self.session = None
            self.send("Target.disposeBrowserContext", **context)


class QuietHandler(http.server.SimpleHTTPRequestHandler):
    def do_GET(self):
        if self.path != "/elsewhere":
            return super().do_GET()
        self.send_response(200)
        self.send_header("Content-Type", "text/html")
        self.end_headers()
        self.wfile.write(b"<title>Another page</title>")

    def log_message(self, *_):
        pass


def find_chromium():
    names = [os.environ.get("CHROME"), os.environ.get("CHROME_PATH")]
    for name in names + ["chromium", "chromium-browser", "google-chrome", "chrome-headless-shell"]:
        if name and shutil.which(name):
            return shutil.which(name)
    raise SystemExit("This needs Chromium, on PATH or in CHROME_PATH.")


@contextlib.contextmanager
def serve(site):
    """Gives the site's address."""
    server = http.server.ThreadingHTTPServer(
        ("127.0.0.1", 0), functools.partial(QuietHandler, directory=site))
    threading.Thread(target=server.serve_forever, daemon=True).start()
    try:
        yield f"http://127.0.0.1:{server.server_port}/"
    finally:
        server.shutdown()
        server.server_close()


@contextlib.contextmanager
def run_chromium(profile, address, time_limit=300):
    """Afterward the browser is killed, with no chance to save anything."""
    # Chromium expects the pipes as files 3 and 4. Its sandbox can't start in most containers, and
    # it loads nothing but this project's own page.
    browser = subprocess.Popen(
        ["sh", "-c", 'exec "$@" 3<&0 4>&1 </dev/null >/dev/null 2>&1', "sh", find_chromium(),
         "--headless", "--no-sandbox", "--remote-debugging-pipe", f"--user-data-dir={profile}",
         "--disable-background-networking", "--no-first-run"],
        stdin=subprocess.PIPE, stdout=subprocess.PIPE, start_new_session=True)
    watchdog = threading.Timer(time_limit, browser.terminate)
    watchdog.start()
    try:
        yield Studio(browser, address)
    finally:
        watchdog.cancel()
        with contextlib.suppress(ProcessLookupError):
            os.killpg(browser.pid, signal.SIGKILL)
        browser.communicate()


def new_profile():
    return tempfile.TemporaryDirectory(ignore_cleanup_errors=True)


@contextlib.contextmanager
def open_studio(site):
    with serve(site) as address, new_profile() as profile, run_chromium(profile, address) as studio:
        yield studio


class StudioCase(unittest.TestCase):
    @classmethod
    def setUpClass(cls):
        opened = open_studio(os.environ["SITE"])
        cls.studio = opened.__enter__()
        cls.addClassCleanup(opened.__exit__, None, None, None)
