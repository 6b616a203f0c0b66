"""Opens the built site in Chromium, for what a page test can't set or see."""
import base64
import collections
import fcntl
import functools
import http.server
import json
import os
import shutil
import subprocess
import tempfile
import threading
import time
import unittest

# Letter 3, in the rain, with no. 3 forged.
RAINY = {"seed": 77, "neighbor": "vesper", "learned": [], "misses": 2, "stage": "reading"}

# Letter 1, which is dry, with no. 5 forged.
DRY = {**RAINY, "misses": 0}

DESKTOP, PHONE = (1366, 768), (390, 700)


class Box(collections.namedtuple("Box", "left top right bottom")):
    def inset(self, by):
        return Box(self.left + by, self.top + by, self.right - by, self.bottom - by)

    def middle(self):
        return (self.left + self.right) / 2, (self.top + self.bottom) / 2


class QuietHandler(http.server.SimpleHTTPRequestHandler):
    def log_message(self, *_):
        pass


def find_chromium():
    names = [os.environ.get("CHROME_PATH"), "chromium", "chromium-browser", "google-chrome"]
    for name in names:
        if name and shutil.which(name):
            return name
    raise SystemExit("These tests need Chromium, on PATH or in CHROME_PATH.")


class Browser:
    """Talks to Chromium in the DevTools protocol, which it hears on descriptor 3 and answers on 4."""

    def __init__(self):
        handler = functools.partial(QuietHandler, directory=os.environ["SITE"])
        self.server = http.server.ThreadingHTTPServer(("127.0.0.1", 0), handler)
        self.address = f"http://127.0.0.1:{self.server.server_port}/"
        self.profile = tempfile.TemporaryDirectory(ignore_cleanup_errors=True)
        flags = ["--headless", "--hide-scrollbars", "--remote-debugging-pipe"]
        flags.append(f"--user-data-dir={self.profile.name}")
        if os.environ.get("STET_NO_BROWSER_SANDBOX") == "1":
            flags.append("--no-sandbox")
        (its_input, our_output), (our_input, its_output) = os.pipe(), os.pipe()

        def connect():
            ends = [fcntl.fcntl(end, fcntl.F_DUPFD_CLOEXEC, 5) for end in (its_input, its_output)]
            os.dup2(ends[0], 3)
            os.dup2(ends[1], 4)

        self.process = subprocess.Popen(
            [find_chromium(), *flags], preexec_fn=connect, close_fds=False, stderr=subprocess.DEVNULL
        )
        os.close(its_input)
        os.close(its_output)
        self.requests, self.replies = open(our_output, "wb"), open(our_input, "rb")
        self.unread, self.last_id = bytearray(), 0
        threading.Thread(target=self.server.serve_forever, daemon=True).start()

    def call(self, method, session=None, **params):
        self.last_id += 1
        request = {"id": self.last_id, "method": method, "params": params}
        if session:
            request["sessionId"] = session
        self.requests.write(json.dumps(request).encode() + b"\0")
        self.requests.flush()
        while True:
            while b"\0" not in self.unread:
                chunk = self.replies.read1(1 << 20)
                if not chunk:
                    raise RuntimeError("Chromium has gone")
                self.unread += chunk
            message, _, self.unread = self.unread.partition(b"\0")
            reply = json.loads(message)
            if reply.get("id") == self.last_id:
                if "error" in reply:
                    raise RuntimeError(f"{method}: {reply['error']}")
                return reply["result"]

    def close(self):
        self.requests.close()  # Chromium quits when its pipe closes.
        self.process.wait()
        self.replies.close()
        self.server.shutdown()
        self.server.server_close()
        self.profile.cleanup()


class Tab:
    """Targets are CSS selectors."""

    def __init__(self, browser):
        self.browser, self.visits = browser, 0
        target = browser.call("Target.createTarget", url="about:blank")
        self.session = browser.call("Target.attachToTarget", flatten=True, **target)["sessionId"]
        self.call("Page.enable")

    def open(self, save, size=DESKTOP, **settings):
        """Opens a saved game afresh. A narrow window is a phone's."""
        self.width, self.height = size
        self.is_phone = self.width < 600
        self.call(
            "Emulation.setDeviceMetricsOverride",
            width=self.width, height=self.height, deviceScaleFactor=1, mobile=self.is_phone,
        )
        self.call("Emulation.setTouchEmulationEnabled", enabled=self.is_phone)
        self.set(**settings)
        store = f"localStorage.game = {json.dumps(json.dumps(save))}"
        script = self.call("Page.addScriptToEvaluateOnNewDocument", source=store)

        # At an address that it knew, the browser would restore the scrolling.
        self.visits += 1
        self.call("Page.navigate", url=f"{self.browser.address}?{self.visits}")
        self.wait_for("#headline")
        self.call("Page.removeScriptToEvaluateOnNewDocument", **script)

    def call(self, method, **params):
        return self.browser.call(method, self.session, **params)

    def set(self, scheme="light", is_darkened=False, is_forced=False, is_still=False):
        """Changes all of the browser's settings. `scheme` is the one that the device prefers."""
        features = {
            "prefers-color-scheme": scheme,
            "forced-colors": "active" if is_forced else "none",
            "prefers-reduced-motion": "reduce" if is_still else "no-preference",
        }
        features = [{"name": name, "value": value} for name, value in features.items()]
        self.call("Emulation.setEmulatedMedia", features=features)
        self.call("Emulation.setAutoDarkModeOverride", enabled=is_darkened)

    def run(self, code):
        reply = self.call("Runtime.evaluate", expression=code, awaitPromise=True, returnByValue=True)
        if "exceptionDetails" in reply:
            raise RuntimeError(reply["exceptionDetails"])
        return reply["result"].get("value")

    def each(self, target, code):
        """What the code comes to for each match, which it knows as `it`."""
        return self.run(f"[...document.querySelectorAll({json.dumps(target)})].map(it => {code})")

    def boxes(self, target):
        boxes = self.each(target, "it.getBoundingClientRect().toJSON()")
        return [Box(*(round(box[side]) for side in Box._fields)) for box in boxes]

    def reveal(self, target):
        self.each(target, "it.scrollIntoView({ block: 'nearest', behavior: 'instant' })")
        self.draw()

    def wait_for(self, target):
        deadline = time.monotonic() + 30
        while not self.each(target, "1"):
            assert time.monotonic() < deadline, f"there's no {target}"
            time.sleep(0.02)

    def draw(self):
        self.run("new Promise(done => requestAnimationFrame(() => requestAnimationFrame(done)))")

    def press(self, target):
        """Presses a control as a key would, with no pointer to hover over it."""
        assert len(self.each(target, "it.click()")) == 1, f"there isn't just one {target}"
        self.draw()

    def tap(self, x, y, at=None):
        """Taps with a fingertip, which is wide enough for the browser to move it onto a button.

        `at` is the time that the page is told, so a slow machine doesn't stretch a double tap.
        """
        at = at or time.time()
        finger = {"x": x, "y": y, "radiusX": 15, "radiusY": 15}
        self.call("Input.dispatchTouchEvent", type="touchStart", touchPoints=[finger], timestamp=at)
        self.call("Input.dispatchTouchEvent", type="touchEnd", touchPoints=[], timestamp=at)

    def picture(self, grain=1):
        """What the window shows, averaged over squares that are `grain` pixels wide."""
        # A dialog's backdrop fades in even with reduced motion.
        self.run("""Promise.all(
            document.getAnimations().filter(it => it.effect.pseudoElement).map(it => it.finished)
        ).then(() => {})""")
        self.draw()
        png = self.call("Page.captureScreenshot", optimizeForSpeed=True)["data"]
        width, pixels = self.run(f"""(async () => {{
            const image = await createImageBitmap(new Blob([Uint8Array.fromBase64("{png}")]), {{
                resizeWidth: {self.width // grain},
                resizeHeight: {self.height // grain},
                resizeQuality: "medium",
            }})
            const pen = new OffscreenCanvas(image.width, image.height).getContext("2d")
            pen.drawImage(image, 0, 0)
            const pixels = pen.getImageData(0, 0, image.width, image.height).data
            return [image.width, new Uint8Array(pixels.buffer).toBase64()]
        }})()""")
        return Picture(width, base64.b64decode(pixels))


class Picture:
    def __init__(self, width, pixels):
        self.width, self.pixels = width, pixels

    def crop(self, box):
        rows = (self.width * y for y in range(box.top, box.bottom))
        return b"".join(self.pixels[4 * (row + box.left) : 4 * (row + box.right)] for row in rows)

    def colors(self, box):
        """The red, green and blue of each pixel in the box, row by row."""
        pixels = self.crop(box)
        return list(zip(pixels[0::4], pixels[1::4], pixels[2::4]))


def distance(one, other):
    return max(abs(a - b) for a, b in zip(one, other))


def commonest(colors):
    return collections.Counter(colors).most_common(1)[0][0]


class BrowserTest(unittest.TestCase):
    def setUp(self):
        self.browser = Browser()
        self.addCleanup(self.browser.close)
        self.tab = Tab(self.browser)
