"""Drives the built site in Chromium, for what a page test can't do: a pen, a drag with the right
button, a slow processor, and a hand that doesn't wait for the page."""
import contextlib
import functools
import http.server
import json
import math
import os
import shutil
import subprocess
import tempfile
import threading
import time
from concurrent.futures import Future


class Files(http.server.SimpleHTTPRequestHandler):
    def log_message(self, *_):
        pass


class Tab:
    def __init__(self, commands, replies, address):
        self.commands, self.address = commands, address
        self.calls, self.session = [], {}
        threading.Thread(target=self.read_replies, args=[replies], daemon=True).start()
        target = self.call("Target.createTarget", url="about:blank")
        self.session = self.call("Target.attachToTarget", flatten=True, **target)
        self.call("Emulation.setDeviceMetricsOverride",
                  width=1280, height=800, deviceScaleFactor=1, mobile=False)

    def read_replies(self, replies):
        rest = b""
        while chunk := os.read(replies, 1 << 16):
            *messages, rest = (rest + chunk).split(b"\0")
            for reply in map(json.loads, messages):
                if "error" in reply:
                    self.calls[reply["id"]].set_exception(RuntimeError(reply["error"]))
                elif "id" in reply:
                    self.calls[reply["id"]].set_result(reply["result"])

    def send(self, method, **params):
        """Doesn't wait for the answer."""
        message = {"id": len(self.calls), "method": method, "params": params, **self.session}
        self.calls.append(Future())
        os.write(self.commands, json.dumps(message).encode() + b"\0")
        return self.calls[-1]

    def call(self, method, **params):
        return self.send(method, **params).result(120)

    def run(self, script):
        reply = self.call("Runtime.evaluate",
                          expression=script, awaitPromise=True, returnByValue=True)
        assert "exceptionDetails" not in reply, reply
        return reply["result"].get("value")

    def settle(self):
        """Waits until the page has dealt with all that was sent."""
        for call in self.calls:
            call.result(120)
        self.run("new Promise(done => requestAnimationFrame(() => setTimeout(done)))")

    def reload(self):
        self.run("window.isOld = true")
        self.call("Page.navigate", url=self.address)
        deadline = time.monotonic() + 120
        while not self.run("!window.isOld && !!document.querySelector('.pad')"):
            assert time.monotonic() < deadline, "the page didn't open"
            time.sleep(0.05)
        self.settle()

    def open_with(self, pages):
        """Opens the last of these examples, each a list of lists of points."""
        examples = [[{"points": [{"x": round(x), "y": round(y)} for x, y in stroke], "ink": "clover"}
                     for stroke in page] for page in pages]
        book = json.dumps({"pages": examples, "open": len(pages) - 1})
        self.reload()
        self.run(f"localStorage.clear(); localStorage.sketchbook = {json.dumps(book)}")
        self.reload()

    def saved(self, key):
        return json.loads(self.run(f"localStorage[{json.dumps(key)}]"))

    def saved_strokes(self):
        book = self.saved("sketchbook")
        return [[(point["x"], point["y"]) for point in stroke["points"]]
                for stroke in book["pages"][book["open"]]]

    def count(self, selector):
        return self.run(f"document.querySelectorAll({json.dumps(selector)}).length")

    def click(self, label):
        self.run(f"""[...document.querySelectorAll('button')]
            .find(it => (it.ariaLabel ?? it.textContent) == {json.dumps(label)}).click()""")
        self.settle()

    def placer(self, selector):
        """A function from a point of this svg to its place in the window."""
        x, y, scale = self.run(f"""(it => [it.e, it.f, it.a])
            (document.querySelector({json.dumps(selector)}).getScreenCTM())""")
        return lambda point: {"x": x + point[0] * scale, "y": y + point[1] * scale}

    def point(self, kind, place, device="mouse", button="left"):
        """`kind` is Pressed, Moved or Released."""
        is_down = kind != "Released"
        held = {"left": 1, "right": 2}[button] * is_down
        self.send("Input.dispatchMouseEvent", type="mouse" + kind, button=button, clickCount=1,
                  buttons=held, force=0.5 * is_down, pointerType=device, **place)

    def touch(self, kind, *places):
        """`kind` is Start, Move or End."""
        self.send("Input.dispatchTouchEvent", type="touch" + kind, touchPoints=places)

    def drag(self, places, seconds=0, device="mouse"):
        """Keeps to the clock, whether or not the page does."""
        start = time.monotonic()
        if device == "touch":
            self.touch("Start", places[0])
        else:
            self.point("Pressed", places[0], device)
        for i, place in enumerate(places[1:], 1):
            time.sleep(max(start + seconds * i / len(places) - time.monotonic(), 0))
            if device == "touch":
                self.touch("Move", place)
            else:
                self.point("Moved", place, device)
        if device == "touch":
            self.touch("End")
        else:
            self.point("Released", places[-1], device)


@contextlib.contextmanager
def open_tab():
    program = os.environ.get("CHROME_PATH") or os.environ.get("CHROME") or shutil.which("chromium")
    assert program, "Chromium isn't on PATH, so set CHROME_PATH"
    files = functools.partial(Files, directory=os.environ["SITE"])
    server = http.server.ThreadingHTTPServer(("127.0.0.1", 0), files)
    threading.Thread(target=server.serve_forever, daemon=True).start()
    (heard, commands), (replies, said) = os.pipe(), os.pipe()
    with tempfile.TemporaryDirectory(ignore_cleanup_errors=True) as profile:
        flags = ["--headless", "--remote-debugging-pipe", f"--user-data-dir={profile}",
                 "--disable-background-networking", "--no-first-run"]
        if os.geteuid() == 0:
            flags.append("--no-sandbox")  # Chromium won't start as root with it.

        # Chromium reads commands from descriptor 3, and answers on 4.
        browser = subprocess.Popen(["sh", "-c", 'exec "$@" 3<&0 4>&1 >/dev/null', "sh", program, *flags],
                                   stdin=heard, stdout=said, stderr=subprocess.DEVNULL)
        try:
            yield Tab(commands, replies, f"http://127.0.0.1:{server.server_port}/")
        finally:
            browser.terminate()
            browser.wait()


def oval(center, length, width, angle=0, moves=50):
    turn = complex(math.cos(angle), math.sin(angle))
    rounds = [2 * math.pi * i / moves for i in range(moves + 1)]
    spots = [complex(*center) + complex(-length * math.cos(a), width * math.sin(a)) / 2 * turn
             for a in rounds]
    return [(spot.real, spot.imag) for spot in spots]


def area_of(points):
    return abs(sum(a[0] * b[1] - a[1] * b[0] for a, b in zip(points, points[1:] + points[:1]))) / 2
