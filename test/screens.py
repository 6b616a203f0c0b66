"""Every screen and dialog that the page has. Several scripts try them all, so add any new one."""
from chromium import DESKTOP, DRY, RAINY

HABITS = ["slant", "loops", "joins", "tails", "crossbars", "dots"]

GLASS = "button[aria-haspopup]"


def postscript(number):
    return f".postscript:nth-of-type({number}) input"


def pane(number):
    return f"dialog .pane:nth-child({number + 1})"


# Each has a save, and the controls that lead to it from there.
SCREENS = {
    "letter": (DRY, []),
    "studied letter": (
        {**RAINY, "learned": ["slant"], "misses": 1},
        [".cards button:nth-child(2)", postscript(2)],
    ),
    "glass": (RAINY, [GLASS]),
    "tracing": (RAINY, [GLASS, ".trace", f"{pane(3)} input"]),
    "catch": (RAINY, [postscript(3), ".desk .primary"]),
    "mistake": (RAINY, [postscript(1), ".desk .primary", ".choices > :last-child > :last-child"]),
    "practice": ({**DRY, "learned": ["dots"], "stage": {"practicing": "dots"}}, []),
    "win": ({**DRY, "learned": HABITS, "stage": "ended"}, []),
    "loss": ({**DRY, "misses": 3, "stage": "ended"}, []),
    "new game": (DRY, [".score button"]),
}


def open_screen(tab, name, size=DESKTOP, **settings):
    save, controls = SCREENS[name]
    tab.open(save, size, **settings)
    for control in controls:
        tab.press(control)
