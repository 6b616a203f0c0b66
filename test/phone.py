#!/usr/bin/env python3
"""What happens only on a phone, where a finger has a width and the page may be panned."""
import itertools
import time
import unittest

from chromium import DRY, PHONE, RAINY, BrowserTest
from screens import HABITS, SCREENS, open_screen, postscript


class Phone(BrowserTest):
    def headline(self):
        return self.tab.each("#headline", "it.textContent")[0]

    def double_tap(self, x, y):
        start = time.time()
        self.tab.tap(x, y, at=start)
        time.sleep(0.7)
        self.tab.tap(x, y, at=start + 0.7)
        time.sleep(0.5)

    def tap_on(self, target):
        self.tab.reveal(target)
        self.tab.tap(*self.tab.boxes(target)[0].middle())
        self.tab.draw()

    def watch_width(self):
        """Notes how wide the page is in each frame from now on."""
        self.tab.run("""widths = new Set(), function note() {
            widths.add(innerWidth).add(document.documentElement.scrollWidth)
            requestAnimationFrame(note)
        }()""")

    def expect_width_kept(self):
        self.assertEqual(self.tab.run("[...widths]"), [self.tab.width])

    def test_the_verdict_keeps_to_the_width_of_the_phone(self):
        for size, accused in itertools.product([PHONE, (360, 640)], [2, 0]):
            with self.subTest(size=size, accused=accused):
                self.tab.open(RAINY, size)
                self.watch_width()
                self.tap_on(postscript(accused))
                self.tap_on(".primary")
                self.tab.wait_for(".flying")
                time.sleep(1.5)
                self.expect_width_kept()
                (way_on,) = self.tab.boxes("#verdict > button")
                self.assertTrue(0 <= way_on.top and way_on.bottom <= self.tab.height)

                for habit in range(6):
                    self.tap_on(f"[role=tab]:nth-child({habit + 1})")
                    self.tab.wait_for(".flying")
                    time.sleep(0.4)
                self.expect_width_kept()

                self.tab.call(
                    "Input.synthesizeScrollGesture", x=300, y=300, xDistance=-200, gestureSourceType="touch"
                )
                self.assertEqual(self.tab.run("visualViewport.pageLeft"), 0)

    def test_no_animation_on_any_screen_reaches_past_the_side(self):
        # A phone widens the page for good if anything sticks out, even for one frame.
        self.tab.call("Animation.setPlaybackRate", playbackRate=0)
        for size, name in itertools.product([PHONE, (320, 568)], SCREENS):
            with self.subTest(name, size=size):
                open_screen(self.tab, name, size)
                widths = self.tab.run("""(animations => [...Array(10).keys()].map(tenths => {
                    for (const animation of animations) {
                        const { delay, duration } = animation.effect.getComputedTiming()
                        animation.currentTime = delay + duration * tenths / 10
                    }
                    return document.documentElement.scrollWidth
                }))(document.getAnimations())""")
                self.assertEqual(max(widths), self.tab.width)

    def test_a_slow_double_tap_on_the_way_to_the_ending_starts_no_game(self):
        # The second tap is 11 pixels above Mrs. Pruitt's button, and the browser moves it there.
        self.tab.open({**DRY, "learned": HABITS, "stage": {"practicing": "dots"}}, (390, 800))
        self.double_tap(*self.tab.boxes(".primary")[0].middle())
        self.assertEqual(self.headline(), "Madame Vesper confesses.")
        self.assertEqual(self.tab.run("JSON.parse(localStorage.game).seed"), 77)

    def test_a_slow_double_tap_on_accuse_names_no_habit_even_on_a_pinched_page(self):
        # The larger page pans by 17 pixels between the taps.
        for scale in 1, 1.2:
            with self.subTest(scale=scale):
                self.tab.open(RAINY, PHONE)
                self.tab.press(postscript(2))
                self.tab.reveal(postscript(2))
                self.tab.call("Emulation.setPageScaleFactor", pageScaleFactor=scale)
                self.tab.reveal(".primary")
                x, y = self.tab.boxes(".primary")[0].middle()
                left, top = self.tab.run("[visualViewport.offsetLeft, visualViewport.offsetTop]")
                self.double_tap(x - left, y - top)
                self.assertEqual(self.headline(), "Caught! No. 3 is Madame Vesper’s.")


unittest.main()
