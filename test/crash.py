#!/usr/bin/env -S python3 -B
"""Kills Chromium while the built page is open, and sees what the mirror remembers afterward."""
import contextlib
import os
import time
import unittest

from studio.chromium import new_profile, run_chromium
from studio.server import serve
from studio.tunes import C4, D4, E4, F4, moves, tune
from studio.visit import SPY, Visit

# Each phrase's notes, with a * if it's favored.
SHELF = """[...document.querySelectorAll(".shelf .phrase")].map((card) =>
  card.querySelector(".roll").ariaLabel + (card.querySelector("[aria-pressed=true]") ? "*" : ""))"""

# A read waits for the writes before it, so this allows for a slow disk.
WRITES_FINISHED = """(async () => {
  const answer = (request) => new Promise((done) => request.onsuccess = () => done(request.result));
  for (const { name } of await indexedDB.databases()) {
    const base = await answer(indexedDB.open(name));
    for (const store of base.objectStoreNames) {
      await answer(base.transaction(store).objectStore(store).count());
    }
  }
})()"""


class Crash(unittest.TestCase):
    def setUp(self):
        self.address = self.enterContext(serve(os.environ["SITE"]))
        self.profile = self.enterContext(new_profile())

    def assert_shelf(self, visit, phrases):
        visit.wait_for(lambda: visit.read(SHELF) == phrases)
        self.assertEqual(visit.read(SHELF), phrases)

    @contextlib.contextmanager
    def new_browser(self, before, after, is_killed=True):
        """The shelf should hold `before` when the page opens, and `after` once she has finished."""
        with run_chromium(self.profile, self.address) as browser:
            browser.open_page(SPY)
            visit = Visit(browser)
            self.assert_shelf(visit, before)
            yield visit
            self.assert_shelf(visit, after)
            if is_killed:
                time.sleep(1)
                browser.evaluate(WRITES_FINISHED)
            else:
                browser.quit()

    def test_an_erased_phrase_does_not_come_back(self):
        with self.new_browser([], ["C4 D4"], is_killed=False) as visit:
            visit.perform(moves(tune(C4, D4)))
        with self.new_browser(["C4 D4"], []) as visit:
            visit.activate("Erase phrase 1")
        with self.new_browser([], []):
            pass

    def test_every_kind_of_change_outlasts_a_crash(self):
        with self.new_browser([], ["C4 D4"]) as visit:
            visit.perform(moves(tune(C4, D4)))
        with self.new_browser(["C4 D4"], ["C4 D4*"]) as visit:
            visit.activate("Favor phrase 1")
        with self.new_browser(["C4 D4*"], ["C4 D4*"]) as visit:
            visit.activate("Erase phrase 1")
            visit.activate("Undo")
        with self.new_browser(["C4 D4*"], []) as visit:
            for name in ["1 phrase", "Erase all", "Erase them"]:
                visit.activate(name)
        with self.new_browser([], []):
            pass

    # A page that's unloading has no time to bring the copy up to date.
    def test_the_copy_for_a_crash_does_not_undo_a_save_on_leaving(self):
        with self.new_browser([], ["C4 D4", "E4 F4"], is_killed=False) as visit:
            visit.perform(moves(tune(C4, D4)))
            self.assert_shelf(visit, ["C4 D4"])
            visit.perform(moves(tune(E4, F4)))
            visit.wait_for(lambda: F4 in visit.pitches() and visit.keys_down() == [0, 0])
            visit.browser.reload()
        with self.new_browser(["C4 D4", "E4 F4"], ["C4 D4", "E4 F4"]):
            pass


if __name__ == "__main__":
    unittest.main()
