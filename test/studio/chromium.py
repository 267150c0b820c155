"""Starts a headless Chromium, and talks to it."""
import contextlib
import json
import os
import shutil
import signal
import subprocess
import tempfile
import threading


class Chromium:
    """Speaks Chromium's DevTools protocol, over a pair of pipes."""

    def __init__(self, process, address):
        self.process, self.address = process, address
        self.last_id, self.session, self.unread = 0, None, bytearray()

    def post(self, method, **params):
        """Doesn't wait for the answer."""
        self.last_id += 1
        message = {"id": self.last_id, "method": method, "params": params}
        if self.session:
            message["sessionId"] = self.session
        self.process.stdin.write(json.dumps(message).encode() + b"\0")
        self.process.stdin.flush()

    def send(self, method, **params):
        self.post(method, **params)
        answer = self.receive(lambda it: it.get("id") == self.last_id)
        assert "error" not in answer, answer
        return answer["result"]

    def receive(self, is_wanted):
        while True:
            while b"\0" not in self.unread:
                more = self.process.stdout.read1()
                assert more, "Chromium has stopped"
                self.unread += more
            text, _, self.unread = self.unread.partition(b"\0")
            if is_wanted(message := json.loads(text)):
                return message

    def evaluate(self, script):
        answer = self.send("Runtime.evaluate", expression=script, awaitPromise=True)
        assert "exceptionDetails" not in answer, answer
        return answer["result"].get("value")

    def open_page(self, first_script="", **options):
        tab = self.send("Target.createTarget", url="about:blank", **options)["targetId"]
        self.session = self.send("Target.attachToTarget", targetId=tab, flatten=True)["sessionId"]
        self.send("Page.enable")
        self.send("Page.addScriptToEvaluateOnNewDocument", source=first_script)
        self.send("Page.navigate", url=self.address)
        self.receive(lambda it: it.get("method") == "Page.loadEventFired")

    def open_afresh(self, first_script):
        """Closes the last page that was opened this way, and gives the new one storage of its own."""
        self.session = None
        for old in self.send("Target.getBrowserContexts")["browserContextIds"]:
            self.send("Target.disposeBrowserContext", browserContextId=old)
        self.open_page(first_script, **self.send("Target.createBrowserContext"))

    def reload(self):
        self.send("Page.reload")
        self.receive(lambda it: it.get("method") == "Page.loadEventFired")

    def quit(self):
        """Closes the browser as a person would, so that it saves everything."""
        self.session = None
        self.send("Browser.close")
        self.process.wait()


def find_chromium():
    names = [os.environ.get("CHROME"), os.environ.get("CHROME_PATH")]
    for name in names + ["chromium", "chromium-browser", "google-chrome", "chrome-headless-shell"]:
        if name and shutil.which(name):
            return shutil.which(name)
    raise SystemExit("This needs Chromium, on PATH or in CHROME_PATH.")


@contextlib.contextmanager
def run_chromium(profile, address, time_limit=300):
    """Afterward the browser is killed, with no chance to save anything."""
    # Chromium expects the pipes as files 3 and 4. Its sandbox can't start in most containers, and
    # it loads nothing but this project's own page.
    process = subprocess.Popen(
        ["sh", "-c", 'exec "$@" 3<&0 4>&1 </dev/null >/dev/null 2>&1', "sh", find_chromium(),
         "--headless", "--no-sandbox", "--remote-debugging-pipe", f"--user-data-dir={profile}",
         "--disable-background-networking", "--no-first-run"],
        stdin=subprocess.PIPE, stdout=subprocess.PIPE, start_new_session=True)
    watchdog = threading.Timer(time_limit, process.terminate)
    watchdog.start()
    try:
        yield Chromium(process, address)
    finally:
        watchdog.cancel()
        with contextlib.suppress(ProcessLookupError):
            os.killpg(process.pid, signal.SIGKILL)
        process.communicate()


def new_profile():
    return tempfile.TemporaryDirectory(ignore_cleanup_errors=True)
