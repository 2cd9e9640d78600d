"""Drives the built site in Chromium through DevTools, for what Stet's page tests can't set up."""
import base64
import contextlib
import functools
import http.server
import json
import os
import shutil
import signal
import struct
import subprocess
import tempfile
import threading
import time
import zlib


class QuietFiles(http.server.SimpleHTTPRequestHandler):
    def log_message(self, *_):
        pass


@contextlib.contextmanager
def open_tab(flags=()):
    """A blank tab in a fresh browser, which is served the site in SITE, or else `stet build`'s."""
    files = functools.partial(QuietFiles, directory=os.environ.get("SITE", "site/tmp/site"))
    server = http.server.ThreadingHTTPServer(("127.0.0.1", 0), files)
    threading.Thread(target=server.serve_forever, daemon=True).start()
    program = os.environ.get("CHROME") or os.environ.get("CHROME_PATH") or "chromium"
    profile = tempfile.mkdtemp()
    command = [program, "--headless", "--remote-debugging-pipe", f"--user-data-dir={profile}", *flags]
    if os.geteuid() == 0:
        command.append("--no-sandbox")  # Chromium won't start as root otherwise.

    # DevTools reads from descriptor 3, and writes to 4.
    browser = subprocess.Popen(
        ["sh", "-c", 'exec "$@" 3<&0 4>&1 </dev/null >/dev/null 2>&1', "sh", *command],
        stdin=subprocess.PIPE,
        stdout=subprocess.PIPE,
        start_new_session=True,
    )
    try:
        yield Tab(browser, f"http://127.0.0.1:{server.server_port}")
    finally:
        os.killpg(browser.pid, signal.SIGKILL)
        browser.wait()
        server.shutdown()
        shutil.rmtree(profile, ignore_errors=True)


def wait_until(condition, what):
    deadline = time.monotonic() + 60
    while not condition():
        assert time.monotonic() < deadline, f"it never came true that {what}"
        time.sleep(0.1)


class Tab:
    def __init__(self, browser, site):
        self.browser, self.site = browser, site
        self.calls, self.unread, self.session = 0, b"", None
        target = self.call("Target.createTarget", url="about:blank")
        self.session = self.call("Target.attachToTarget", flatten=True, **target)["sessionId"]
        self.resize(1280, 680)

    def call(self, method, **params):
        self.calls += 1
        message = {"id": self.calls, "method": method, "params": params}
        if not method.startswith(("Browser.", "Target.")):
            message["sessionId"] = self.session
        self.browser.stdin.write(json.dumps(message).encode() + b"\0")
        self.browser.stdin.flush()
        while True:
            while b"\0" not in self.unread:
                more = self.browser.stdout.read1()
                assert more, "Chromium has quit, or couldn't be started"
                self.unread += more
            text, self.unread = self.unread.split(b"\0", 1)
            reply = json.loads(text)
            if reply.get("id") == self.calls:
                assert "error" not in reply, reply
                return reply["result"]

    def evaluate(self, script):
        reply = self.call("Runtime.evaluate", expression=script, returnByValue=True, awaitPromise=True)
        assert "exceptionDetails" not in reply, reply
        return reply["result"].get("value")

    def resize(self, width, height):
        size = {"width": width, "height": height, "deviceScaleFactor": 1, "mobile": False}
        self.call("Emulation.setDeviceMetricsOverride", **size)

    def set_media(self, features):
        pairs = [{"name": name, "value": value} for name, value in features.items()]
        self.call("Emulation.setEmulatedMedia", features=pairs)

    def visit(self, address):
        self.call("Page.navigate", url=self.site + address)
        wait_until(lambda: self.texts("#clock"), "the page had loaded")
        self.next_frames()

    def next_frames(self):
        self.evaluate("new Promise(go => requestAnimationFrame(() => requestAnimationFrame(go)))")

    def press(self, keys):
        for key in keys:
            for kind in ["keyDown", "keyUp"]:
                self.call("Input.dispatchKeyEvent", type=kind, key=key)
            self.next_frames()

    def point_at(self, x, y):
        self.call("Input.dispatchMouseEvent", type="mouseMoved", x=x, y=y)
        self.next_frames()

    def click(self, selector, across=0.5, down=0.5, which=0):
        """Clicks so far across and down an element, and moves the pointer away."""
        x, y, width, height = self.boxes(selector)[which]
        at = {"x": x + across * width, "y": y + down * height}
        for kind in ["mousePressed", "mouseReleased"]:
            self.call("Input.dispatchMouseEvent", type=kind, button="left", clickCount=1, **at)
        self.point_at(0, 0)

    def each(self, selector, value):
        """The value of a JavaScript expression, with `it` as each element that matches."""
        return self.evaluate(f"[...document.querySelectorAll({json.dumps(selector)})].map(it => {value})")

    def texts(self, selector):
        return self.each(selector, "it.textContent")

    def boxes(self, selector):
        return self.each(selector, "(box => [box.x, box.y, box.width, box.height])(it.getBoundingClientRect())")

    def pixels(self, selector, scale=1):
        """What the screen shows where an element is, as rows of (red, green, blue)."""
        x, y, width, height = self.boxes(selector)[0]
        clip = {"x": x, "y": y, "width": width, "height": height, "scale": scale}
        shot = self.call("Page.captureScreenshot", clip=clip, optimizeForSpeed=True)
        return decode_png(base64.b64decode(shot["data"]))


def decode_png(png):
    """Reads a quick screenshot, which has three bytes to a pixel, each less the one above it."""
    width, height, depth, color_type = struct.unpack(">IIBB", png[16:26])
    assert (depth, color_type) == (8, 2)
    packed, at = b"", 8
    while at < len(png):
        size, kind = struct.unpack(">I4s", png[at : at + 8])
        if kind == b"IDAT":
            packed += png[at + 8 : at + 8 + size]
        at += size + 12

    data, stride = zlib.decompress(packed), 3 * width + 1
    rows, levels = [], bytes(3 * width)
    for start in range(0, height * stride, stride):
        assert data[start] == 2, "this row has another filter"
        levels = bytes((a + b) & 255 for a, b in zip(levels, data[start + 1 : start + stride]))
        rows.append(list(zip(levels[0::3], levels[1::3], levels[2::3])))
    return rows
