#!/usr/bin/env python3
"""The browser's setting that darkens every site leaves this page as it is."""
import itertools
import unittest

from chromium import DESKTOP, DRY, PHONE, BrowserTest, commonest, distance
from screens import SCREENS, open_screen

CREAM, NAVY = (251, 243, 225), (29, 42, 92)

# Chromium darkens a page in one way if the device prefers dark, and in another if it doesn't.
SCHEMES = ["dark", "light"]

# The whole of any screen fits in this.
TALL_PHONE = (390, 1600)


class DarkMode(BrowserTest):
    def expect_navy_on_cream(self, words, count):
        self.tab.reveal(words)
        picture, boxes = self.tab.picture(), self.tab.boxes(words)
        self.assertEqual(len(boxes), count)
        for box in boxes:
            colors = picture.colors(box)
            self.assertLess(distance(commonest(colors), CREAM), 30)
            self.assertLess(distance(min(colors, key=sum), NAVY), 30)

    def test_the_forgery_and_the_cards_are_navy_on_cream(self):
        for size, scheme in itertools.product([DESKTOP, PHONE], SCHEMES):
            with self.subTest(size=size, scheme=scheme):
                self.tab.open(DRY, size, scheme=scheme, is_darkened=True, is_still=True)
                self.expect_navy_on_cream(".cards svg", 6)
                self.expect_navy_on_cream(".postscript:nth-of-type(5) svg", 6)

    def test_every_screen_looks_as_it_does_without_the_setting(self):
        for size, name in itertools.product([DESKTOP, TALL_PHONE], SCREENS):
            open_screen(self.tab, name, size, is_still=True)

            # This grain evens out how the edges of type are smoothed, and still shows a pen's line.
            plain = self.tab.picture(grain=4)
            for scheme in SCHEMES:
                with self.subTest(name, size=size, scheme=scheme):
                    self.tab.set(scheme=scheme, is_darkened=True, is_still=True)
                    self.assertLess(distance(plain.pixels, self.tab.picture(grain=4).pixels), 30)


unittest.main()
