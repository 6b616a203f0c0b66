#!/usr/bin/env python3
"""What happens only on a phone, where a finger has a width and the page may be panned."""
import time
import unittest

from chromium import DRY, BrowserTest
from screens import HABITS


class Phone(BrowserTest):
    def headline(self):
        return self.tab.each("#headline", "it.textContent")[0]

    def double_tap(self, x, y):
        start = time.time()
        self.tab.tap(x, y, at=start)
        time.sleep(0.7)
        self.tab.tap(x, y, at=start + 0.7)
        time.sleep(0.5)

    def test_a_slow_double_tap_on_the_way_to_the_ending_starts_no_game(self):
        # The second tap is 11 pixels above Mrs. Pruitt's button, and the browser moves it there.
        self.tab.open({**DRY, "learned": HABITS, "stage": {"practicing": "dots"}}, (390, 800))
        self.double_tap(*self.tab.boxes(".primary")[0].middle())
        self.assertEqual(self.headline(), "Madame Vesper confesses.")
        self.assertEqual(self.tab.run("JSON.parse(localStorage.game).seed"), 77)


unittest.main()
