#!/usr/bin/env python3
"""What happens only on a phone, where a finger has a width and the page may be panned."""
import time
import unittest

from chromium import DRY, PHONE, RAINY, BrowserTest
from screens import HABITS, postscript


class Phone(BrowserTest):
    def headline(self):
        return self.tab.each("#headline", "it.textContent")[0]

    def double_tap(self, x, y):
        start = time.time()
        self.tab.tap(x, y, at=start)
        time.sleep(0.7)
        self.tab.tap(x, y, at=start + 0.7)
        time.sleep(0.5)

    def test_a_slow_double_tap_on_the_way_to_the_ending_starts_no_game(self):
        # The second tap is 11 pixels above Mrs. Pruitt's button, and the browser moves it there.
        self.tab.open({**DRY, "learned": HABITS, "stage": {"practicing": "dots"}}, (390, 800))
        self.double_tap(*self.tab.boxes(".primary")[0].middle())
        self.assertEqual(self.headline(), "Madame Vesper confesses.")
        self.assertEqual(self.tab.run("JSON.parse(localStorage.game).seed"), 77)

    def test_a_slow_double_tap_on_accuse_names_no_habit_even_on_a_pinched_page(self):
        # The larger page pans by 17 pixels between the taps.
        for scale in 1, 1.2:
            with self.subTest(scale=scale):
                self.tab.open(RAINY, PHONE)
                self.tab.press(postscript(3))
                self.tab.reveal(postscript(3))
                self.tab.call("Emulation.setPageScaleFactor", pageScaleFactor=scale)
                self.tab.reveal(".primary")
                x, y = self.tab.boxes(".primary")[0].middle()
                left, top = self.tab.run("[visualViewport.offsetLeft, visualViewport.offsetTop]")
                self.double_tap(x - left, y - top)
                self.assertEqual(self.headline(), "Caught! No. 3 is Madame Vesper’s.")


unittest.main()
