#!/usr/bin/env python3
"""A page that's left alone lets the computer rest."""
import time
import unittest

from chromium import RAINY, BrowserTest
from screens import GLASS, SCREENS, open_screen


class Rest(BrowserTest):
    def seconds_worked(self):
        processes = self.browser.call("SystemInfo.getProcessInfo")["processInfo"]
        return sum(process["cpuTime"] for process in processes)

    def is_rain_falling(self):
        before = self.tab.each(".rain", "getComputedStyle(it).strokeDashoffset")
        self.tab.draw()
        return before != self.tab.each(".rain", "getComputedStyle(it).strokeDashoffset")

    def expect_rain_in_sight(self):
        (courtyard,), wet = self.tab.boxes(".courtyard"), self.tab.picture()
        self.tab.each(".rain", "it.remove()")
        pairs = zip(wet.colors(courtyard), self.tab.picture().colors(courtyard))
        self.assertGreater(sum(one != other for one, other in pairs), 500)

    def expect_rest(self, controls):
        """The rain falls at first, and ten seconds later the page takes under 5% of a core."""
        self.tab.open(RAINY)
        rests_from = time.monotonic() + 10
        self.assertTrue(self.is_rain_falling())
        for control in controls:
            self.tab.press(control)
        time.sleep(max(0, rests_from - time.monotonic()))

        before = self.seconds_worked()
        time.sleep(10)
        self.assertLess(self.seconds_worked() - before, 0.5)
        self.expect_rain_in_sight()

    def test_a_rainy_letter_comes_to_rest(self):
        self.expect_rest([])

    def test_a_rainy_letter_comes_to_rest_under_the_glass(self):
        self.expect_rest([GLASS])

    def test_with_reduced_motion_the_rain_is_still_from_the_start(self):
        self.tab.open(RAINY, is_still=True)
        self.assertFalse(self.is_rain_falling())
        self.expect_rain_in_sight()

    def test_on_every_screen_each_animation_is_over_in_ten_seconds(self):
        for name in SCREENS:
            with self.subTest(name):
                open_screen(self.tab, name, (1366, 900))  # A shorter window hides the courtyard.
                lasting = self.tab.run("""document.getAnimations()
                    .filter(it => it.effect.getComputedTiming().endTime > 10000)
                    .map(it => it.animationName)""")
                self.assertEqual(lasting, [])


unittest.main()
