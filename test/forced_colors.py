#!/usr/bin/env python3
"""With forced colors, as in Windows' contrast themes, all of the evidence can still be seen."""
import itertools
import unittest

from chromium import RAINY, BrowserTest, commonest, distance
from screens import GLASS, SCREENS, open_screen, pane_of, postscript

THEMES = ["dark", "light"]

# Every word and character that's drawn with the pen, and all that's written in type.
INK = ":is(.passage svg:not(.smudged), .use, .apart, .together)"
TYPE = ":is(h1, h2, p, button:enabled, figcaption, .caption, .numeral, .stamp, .figures span, text)"

# Whatever has been chosen from among its like.
CHOSEN = ":is([aria-pressed=true], [aria-selected=true])"


def luminance(color):
    red, green, blue = (((level / 255 + 0.055) / 1.055) ** 2.4 for level in color)
    return 0.2126 * red + 0.7152 * green + 0.0722 * blue


def contrast(colors):
    """WCAG's ratio between the background and what stands out most from it."""
    ground = luminance(commonest(colors)) + 0.05
    marks = [luminance(color) + 0.05 for color in set(colors)]
    return max(max(marks) / ground, ground / min(marks))


def share_changed(before, after, box):
    pairs = list(zip(before.colors(box), after.colors(box)))
    return sum(old != new and distance(old, new) > 20 for old, new in pairs) / len(pairs)


class ForcedColors(BrowserTest):
    def expect_clear(self, picture, target):
        boxes = self.tab.boxes(target)
        self.assertTrue(boxes)
        self.assertGreaterEqual(min(contrast(picture.colors(box)) for box in boxes), 3)

    def expect_blurs(self, picture):
        boxes = self.tab.boxes(".smudged")
        self.assertEqual(len(boxes), 2)
        for box in boxes:
            middle = box.inset(12)  # The strokes of other words reach into its edges.
            colors, width = picture.colors(middle), middle.right - middle.left
            self.assertGreater(contrast(colors), 1.3)

            # A stroke would have a sharp edge.
            steps = [distance(colors[i - 1], colors[i]) for i in range(len(colors)) if i % width]
            self.assertLess(max(steps), 20)

    def expect_marked_alone(self, controls, index, control):
        """Pressing the control changes a good part of its own box, and next to none of any other."""
        before, boxes = self.tab.picture(), self.tab.boxes(controls)
        self.tab.press(control)
        after = self.tab.picture()
        shares = [share_changed(before, after, box) for box in boxes]
        self.assertGreater(shares.pop(index), 0.1)
        self.assertLess(max(shares), 0.02)

    def expect_opaque_dialog(self, picture):
        inside = self.tab.boxes("dialog")[0].inset(12)
        self.tab.each("main, dialog", "it.style.visibility = it.open ? 'visible' : 'hidden'")
        self.assertTrue(picture.crop(inside) == self.tab.picture().crop(inside))
        self.tab.each("main, dialog", "it.style.visibility = ''")

    def expect_colors(self, picture, target, wanted):
        """Each of these colors is somewhere in each match."""
        for box in self.tab.boxes(target):
            colors = set(picture.colors(box))
            for color in wanted:
                self.assertLess(min(distance(color, other) for other in colors), 60)

    def expect_choices_to_show(self, picture, scope):
        chosen = self.tab.boxes(f"{scope} {CHOSEN}")
        if not chosen:
            return
        self.tab.each(CHOSEN, "it.ariaPressed = it.ariaSelected = false")
        plain = self.tab.picture()
        for box in chosen:
            self.assertGreater(share_changed(plain, picture, box), 0.2)

    def test_the_letter_has_two_blurs_and_shows_its_mark(self):
        for theme in THEMES:
            with self.subTest(theme):
                self.tab.open(RAINY, scheme=theme, is_forced=True, is_still=True)
                picture = self.tab.picture()
                self.expect_blurs(picture)
                self.expect_clear(picture, ".paper svg:not(.smudged)")
                self.expect_marked_alone(".postscript", 1, postscript(1))

    def test_the_letter_can_be_read_with_automatic_dark_mode_as_well(self):
        for theme in THEMES:
            with self.subTest(theme):
                self.tab.open(RAINY, scheme=theme, is_forced=True, is_darkened=True, is_still=True)
                picture = self.tab.picture()
                self.expect_clear(picture, f"{INK}, {TYPE}")

    def test_the_glass_and_the_light_table_can_be_used(self):
        navy, orange, blue, red = (29, 42, 92), (232, 105, 11), (43, 74, 166), (189, 31, 51)
        for theme in THEMES:
            with self.subTest(theme):
                self.tab.open(RAINY, scheme=theme, is_forced=True, is_still=True)
                self.tab.press(GLASS)
                self.tab.press(".trace")
                self.expect_marked_alone("dialog .pane", 3, f"{pane_of(2)} input")
                picture = self.tab.picture()
                self.expect_opaque_dialog(picture)
                self.expect_clear(picture, ".use")
                self.expect_colors(picture, f"{pane_of(2)} .use", [navy, orange])

                self.tab.press("dialog .accuse")
                self.tab.press("[role=tab]:nth-child(2)")
                self.assertEqual(
                    self.tab.each("#piles text", "it.textContent"), ["Silas × 11", "No. 3 × 2", "stacked"]
                )
                picture = self.tab.picture()
                self.expect_clear(picture, ".apart")
                self.expect_colors(picture, ".genuine .apart", [blue])
                self.expect_colors(picture, ".questioned .apart", [red])

    def test_on_every_screen_all_writing_stands_out_and_so_does_each_choice(self):
        for theme, name in itertools.product(THEMES, SCREENS):
            with self.subTest(name, theme=theme):
                open_screen(self.tab, name, (1366, 900), scheme=theme, is_forced=True, is_still=True)
                picture = self.tab.picture()
                scope = "dialog" if self.tab.boxes("dialog") else "main"
                self.expect_clear(picture, f"{scope} {INK}, {scope} {TYPE}")
                if scope == "dialog":
                    self.expect_opaque_dialog(picture)
                elif self.tab.boxes(".rain"):
                    self.expect_blurs(picture)
                self.expect_choices_to_show(picture, scope)


unittest.main()
