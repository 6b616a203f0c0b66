#!/usr/bin/env python3
"""A page that's left alone lets the computer rest."""
import time
import unittest

from chromium import RAINY, BrowserTest
from screens import GLASS, SCREENS, open_screen


class Rest(BrowserTest):
    def seconds_worked(self):
        processes = self.browser.call("SystemInfo.getProcessInfo")["processInfo"]
        return sum(process["cpuTime"] for process in processes)

    def is_rain_falling(self):
        before = self.tab.each(".rain", "getComputedStyle(it).strokeDashoffset")
        self.tab.draw()
        return before != self.tab.each(".rain", "getComputedStyle(it).strokeDashoffset")

    def expect_rain_in_sight(self):
        (courtyard,), wet = self.tab.boxes(".courtyard"), self.tab.picture()
        self.tab.each(".rain", "it.remove()")
        pairs = zip(wet.colors(courtyard), self.tab.picture().colors(courtyard))
        self.assertGreater(sum(one != other for one, other in pairs), 500)

    def test_the_rain_falls_at_first_and_after_ten_seconds_takes_under_5_percent_of_a_core(self):
        for is_magnified in False, True:
            with self.subTest(is_magnified=is_magnified):
                self.tab.open(RAINY)
                rests_from = time.monotonic() + 10
                self.assertTrue(self.is_rain_falling())
                if is_magnified:
                    self.tab.press(GLASS)
                time.sleep(max(0, rests_from - time.monotonic()))

                before = self.seconds_worked()
                time.sleep(10)
                self.assertLess(self.seconds_worked() - before, 0.5)
                self.expect_rain_in_sight()

    def test_with_reduced_motion_it_is_still_from_the_start(self):
        self.tab.open(RAINY, is_still=True)
        self.assertFalse(self.is_rain_falling())
        self.expect_rain_in_sight()

    def test_on_every_screen_each_animation_is_over_in_ten_seconds(self):
        for name in SCREENS:
            with self.subTest(name):
                open_screen(self.tab, name, (1366, 900))  # A shorter window hides the courtyard.
                lasting = self.tab.run("""document.getAnimations()
                    .filter(it => it.effect.getComputedTiming().endTime > 10000)
                    .map(it => it.animationName)""")
                self.assertEqual(lasting, [])


unittest.main()
