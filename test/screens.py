"""Every screen and dialog that the page has. Several scripts try them all, so add any new one."""
from chromium import DESKTOP, DRY, RAINY

HABITS = ["slant", "loops", "joins", "tails", "crossbars", "dots"]

GLASS = "button[aria-haspopup]"


# A postscript's place counts from 0, as it does in the page's code and its tests.
def postscript(place):
    return f".postscript:nth-of-type({place + 1}) input"


def pane_of(place):
    return f"dialog .pane:nth-child({place + 2})"


# Each has a save, and the controls that lead to it from there.
SCREENS = {
    "letter": (DRY, []),
    "studied letter": (
        {**RAINY, "learned": ["slant"], "misses": 1},
        [".cards button:nth-child(2)", postscript(1)],
    ),
    "glass": (RAINY, [GLASS]),
    "tracing": (RAINY, [GLASS, ".trace", f"{pane_of(2)} input"]),
    "catch": (RAINY, [postscript(2), ".desk .primary"]),
    "mistake": (RAINY, [postscript(0), ".desk .primary", ".choices > :last-child > :last-child"]),
    "practice": ({**DRY, "learned": ["dots"], "stage": {"practicing": "dots"}}, []),
    "win": ({**DRY, "learned": HABITS, "stage": "ended"}, []),
    "loss": ({**DRY, "misses": 3, "stage": "ended"}, []),
    "new game": (DRY, [".score button"]),
}


def open_screen(tab, name, size=DESKTOP, **settings):
    save, controls = SCREENS[name]
    tab.open(save, size, **settings)
    for control in controls:
        tab.press(control)
