#!/usr/bin/env -S python3 -B
"""Kills Chromium while the built page is open, and sees what the mirror remembers afterward."""
import contextlib
import json
import os
import time
import unittest

from studio import new_profile, run_chromium, serve

# Each phrase's notes, with a * if it's favored.
SHELF = """[...document.querySelectorAll(".shelf .phrase")].map((card) =>
  card.querySelector(".roll").ariaLabel + (card.querySelector("[aria-pressed=true]") ? "*" : ""))"""

# A read waits for the writes before it, so this allows for a slow disk.
WRITES_FINISHED = """(async () => {
  const answer = (request) => new Promise((done) => request.onsuccess = () => done(request.result));
  for (const { name } of await indexedDB.databases()) {
    const base = await answer(indexedDB.open(name));
    for (const store of base.objectStoreNames) {
      await answer(base.transaction(store).objectStore(store).count());
    }
  }
})()"""


def wait_for(studio, script, seconds=20):
    deadline = time.monotonic() + seconds
    while not (is_true := studio.evaluate(f"Boolean({script})")) and time.monotonic() < deadline:
        time.sleep(0.05)
    return is_true


def play(studio, letters):
    for letter in letters:
        studio.move_key("down", f"Key{letter}")
        studio.move_key("up", f"Key{letter}")


def click(studio, name):
    button = f"""[...document.querySelectorAll("button")]
      .find((it) => (it.ariaLabel ?? it.textContent.trim()) == "{name}")"""
    assert wait_for(studio, button), f"there's no button {name}"
    studio.evaluate(f"{button}.click()")


class Crash(unittest.TestCase):
    def setUp(self):
        stack = contextlib.ExitStack()
        self.addCleanup(stack.close)
        self.address = stack.enter_context(serve(os.environ["SITE"]))
        self.profile = stack.enter_context(new_profile())

    def assert_shelf(self, studio, phrases):
        shelf = f"JSON.stringify({SHELF})"
        wait_for(studio, f"{shelf} == JSON.stringify({json.dumps(phrases)})")
        self.assertEqual(json.loads(studio.evaluate(shelf)), phrases)

    @contextlib.contextmanager
    def visit(self, before, after, is_killed=True):
        """The shelf should hold `before` when the page opens, and `after` once she has finished."""
        with run_chromium(self.profile, self.address) as studio:
            studio.open_page()
            self.assertTrue(wait_for(studio, "document.querySelector('.shelf')"))
            self.assert_shelf(studio, before)
            yield studio
            self.assert_shelf(studio, after)
            if is_killed:
                time.sleep(1)
                studio.evaluate(WRITES_FINISHED)
            else:
                studio.quit()

    def test_an_erased_phrase_does_not_come_back(self):
        with self.visit([], ["C4 D4"], is_killed=False) as studio:
            play(studio, "AS")
        with self.visit(["C4 D4"], []) as studio:
            click(studio, "Erase phrase 1")
        with self.visit([], []):
            pass

    def test_every_kind_of_change_outlasts_a_crash(self):
        with self.visit([], ["C4 D4"]) as studio:
            play(studio, "AS")
        with self.visit(["C4 D4"], ["C4 D4*"]) as studio:
            click(studio, "Favor phrase 1")
        with self.visit(["C4 D4*"], ["C4 D4*"]) as studio:
            click(studio, "Erase phrase 1")
            click(studio, "Undo")
        with self.visit(["C4 D4*"], []) as studio:
            for name in ["1 phrase", "Erase all", "Erase them"]:
                click(studio, name)
        with self.visit([], []):
            pass

    # A page that's unloading has no time to bring the copy up to date.
    def test_the_copy_for_a_crash_does_not_undo_a_save_on_leaving(self):
        with self.visit([], ["C4 D4", "E4 F4"], is_killed=False) as studio:
            play(studio, "AS")
            self.assert_shelf(studio, ["C4 D4"])
            play(studio, "DF")
            studio.reload()
        with self.visit(["C4 D4", "E4 F4"], ["C4 D4", "E4 F4"]):
            pass


if __name__ == "__main__":
    unittest.main()
