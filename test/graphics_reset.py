#!/usr/bin/env python3
"""Has Chromium reset its graphics under the built page, which a page test can't do."""
import functools
import http.server
import json
import os
import shutil
import subprocess
import tempfile
import threading
import time

# The recorded season at Long Meadow, as it stands on its twelfth morning.
MARSH = """
    . . g r ~ ~ r r r ~ g T .
     T g ~ . . r r r r ~ g . .
    . g r r r r r r r r ~ . .
     g ~ r r r r r r r ~ g g .
    . g ~ r r r r r r r ~ g ~
     . g . r r r r r r ~ = g .
    . g g ~ . r . r r ~ = . .
     . ~ g ~ r ~ ~ . ~ = . . .
    . . g g g . g g g g H . .
"""
GROUND = dict(zip(".r~g=TH", ["drained", "reeds", "water", "pasture", "path", "oak", "gate"]))
EVENINGS = [
    (160, 60, 0), (240, 240, 1), (400, 300, 1), (640, 600, 3), (800, 660, 3), (720, 660, 3),
    (800, 720, 3), (960, 840, 3), (1040, 960, 3), (2080, 1320, 3), (3040, 1620, 3),
]
TWELFTH_MORNING = {
    "site": "meadow",
    "marsh": {"ground": [GROUND[symbol] for symbol in MARSH.split()]},
    "laid_today": 0,
    "evenings": [dict(zip(["food", "perches", "volunteers"], night)) for night in EVENINGS],
    "ringed": {"tile": 58, "arrival": "back"},
}
TWELFTH_DAY = "~67 r16 g37 ~98 g109 r82 r17 r84"

# This runs before the page does. It finds every canvas that the page draws on, shown or not.
WATCHER = """
window.pens = new Set()
window.restored = new Set()
const getContext = HTMLCanvasElement.prototype.getContext
HTMLCanvasElement.prototype.getContext = function (...options) {
  const pen = getContext.apply(this, options)
  pens.add(pen)
  this.addEventListener("contextrestored", () => restored.add(pen))
  return pen
}
"""


class QuietHandler(http.server.SimpleHTTPRequestHandler):
    def log_message(self, *_):
        pass


class Tab:
    """One tab, driven by the DevTools protocol. Its motion is reduced, so its picture is still."""

    def __init__(self, chromium, address):
        self.chromium, self.address = chromium, address
        self.unread, self.calls, self.session = b"", 0, None
        target = self.call("Target.createTarget", url="about:blank")
        self.session = self.call("Target.attachToTarget", flatten=True, **target)["sessionId"]
        self.call("Page.enable")
        self.call("Page.addScriptToEvaluateOnNewDocument", source=WATCHER)
        self.call("Emulation.setDeviceMetricsOverride",
                  width=960, height=600, deviceScaleFactor=1, mobile=False)
        self.call("Emulation.setEmulatedMedia",
                  features=[{"name": "prefers-reduced-motion", "value": "reduce"}])
        self.visit()

    def call(self, method, **params):
        self.calls += 1
        request = {"id": self.calls, "method": method, "params": params}
        if self.session and not method.startswith("Browser."):
            request["sessionId"] = self.session
        self.chromium.stdin.write(json.dumps(request).encode() + b"\0")
        self.chromium.stdin.flush()
        while True:
            while b"\0" not in self.unread:
                more = self.chromium.stdout.read1()
                assert more, "Chromium has gone"
                self.unread += more
            message, self.unread = self.unread.split(b"\0", 1)
            reply = json.loads(message)
            if reply.get("id") == self.calls:
                assert "error" not in reply, reply
                return reply["result"]

    def run(self, code):
        reply = self.call("Runtime.evaluate", expression=code, returnByValue=True, awaitPromise=True)
        assert "exceptionDetails" not in reply, reply
        return reply["result"].get("value")

    def wait_until(self, condition):
        while not self.run(condition):
            time.sleep(0.05)

    def visit(self):
        self.call("Page.navigate", url=self.address)
        self.wait_until("window.pens?.size > 0")

    def open(self, season):
        self.run(f"localStorage.progress = {json.dumps(json.dumps({'season': season}))}")
        self.visit()

    def click(self, label):
        self.run("[...document.querySelectorAll('button')]"
                 f".find(button => button.textContent == {json.dumps(label)}).click()")

    def press(self, *keys):
        for key in keys:
            for kind in ["keyDown", "keyUp"]:
                self.call("Input.dispatchKeyEvent", type=kind, key=key)

    def lay(self, moves):
        self.run("document.querySelector('canvas').focus()")
        self.press("ArrowUp")  # The cursor appears in the middle of the field.
        row, column = 4, 6
        for move in moves.split():
            to_row, to_column = divmod(int(move[1:]), 13)
            self.press(*["ArrowDown" if to_row > row else "ArrowUp"] * abs(to_row - row))
            self.press(*["ArrowRight" if to_column > column else "ArrowLeft"] * abs(to_column - column))
            self.press(str("r~g=".index(move[0]) + 1), "Enter")
            row, column = to_row, to_column

    def picture(self):
        """The canvas a few frames from now."""
        for _ in range(3):
            self.run("new Promise(requestAnimationFrame)")
        return self.run("document.querySelector('canvas').toDataURL()")

    def has_blank_canvas(self):
        return self.run("[...pens].some(pen => pen.getImageData(0, 0, pen.canvas.width, "
                        "pen.canvas.height).data.every(byte => byte == 0))")

    def reset_graphics(self):
        self.run("restored.clear()")
        self.call("Browser.crashGpuProcess")
        self.wait_until("restored.size == pens.size")


def expect_drawn_again(tab, scene):
    before = tab.picture()

    # A browser may lose any canvas by itself, and gives each back blank, in its own time.
    for index in range(tab.run("pens.size")):
        tab.run(f"[...pens][{index}].reset()")
        tab.picture()
        tab.run(f"[...pens][{index}].canvas.dispatchEvent(new Event('contextrestored'))")
        assert tab.picture() == before, f"{scene} isn't drawn again once canvas {index} is back"
        assert not tab.has_blank_canvas(), f"canvas {index} is left blank in {scene}"

    tab.reset_graphics()
    assert tab.picture() == before, f"{scene} isn't drawn as it was before the reset"


def check(tab):
    expect_drawn_again(tab, "the title screen")

    tab.open(TWELFTH_MORNING)
    expect_drawn_again(tab, "the twelfth morning")
    expect_drawn_again(tab, "a morning that has had one reset")

    tab.lay(TWELFTH_DAY)
    tab.click("Watch the dusk")
    tab.reset_graphics()
    tab.click("Skip to nightfall")
    night = tab.picture()
    assert tab.run("document.querySelector('.bulletin h2').textContent") == "3,780 starlings"
    tab.visit()
    assert tab.picture() == night, "a dusk with a reset ends on another night than a reload shows"
    expect_drawn_again(tab, "the twelfth night")

    tab.click("Stay for the winter")
    season = json.loads(tab.run("localStorage.progress"))["season"]
    season["winter"]["order"] = ["frost", "flood", "gale", "fog"] * 2
    tab.open(season)
    assert tab.run("document.querySelector('.today').textContent") == "Today Frost"
    expect_drawn_again(tab, "a frost")


def main():
    program = os.environ.get("CHROME") or os.environ.get("CHROME_PATH") or shutil.which("chromium")
    if not program:
        with open(os.environ["SKIP_FILE"], "w") as reason:
            reason.write("Chromium wasn't found")
        return

    handler = functools.partial(QuietHandler, directory=os.environ["SITE"])
    server = http.server.ThreadingHTTPServer(("127.0.0.1", 0), handler)
    threading.Thread(target=server.serve_forever, daemon=True).start()
    with tempfile.TemporaryDirectory(ignore_cleanup_errors=True) as profile:
        # Chromium takes its commands on descriptor 3, and answers on 4.
        chromium = subprocess.Popen(
            ["sh", "-c", 'exec "$@" 3<&0 4>&1 >/dev/null', "sh", program, "--headless",
             "--no-sandbox", "--remote-debugging-pipe", f"--user-data-dir={profile}",
             "--disable-gpu-process-crash-limit", "--disable-accelerated-2d-canvas"],
            stdin=subprocess.PIPE, stdout=subprocess.PIPE, stderr=subprocess.DEVNULL)
        deadline = threading.Timer(240, chromium.terminate)
        deadline.start()
        try:
            check(Tab(chromium, f"http://127.0.0.1:{server.server_port}/"))
        finally:
            deadline.cancel()
            chromium.terminate()
            chromium.wait()


main()
