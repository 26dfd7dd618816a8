"""Drives the built site in Chromium, for what a page test can't set or see."""
import contextlib
import fcntl
import functools
import http.server
import json
import os
import shutil
import subprocess
import sys
import tempfile
import threading
import time

# The sizes of the browser's font that the page has to suit, in pixels.
USUAL_FONT = 16
FONTS = range(USUAL_FONT, 25)


class QuietHandler(http.server.SimpleHTTPRequestHandler):
    def log_message(self, *_):
        pass


def skip(reason):
    with open(os.environ["SKIP_FILE"], "w") as file:
        file.write(reason)
    sys.exit(0)


@contextlib.contextmanager
def open_tab(*flags):
    """Serves the site, and gives a tab on a first visit to it."""
    names = [os.environ.get("CHROME_PATH"), os.environ.get("CHROME"), "chromium", "google-chrome"]
    program = next(filter(None, map(shutil.which, filter(None, names))), None)
    if not program:
        skip("Chromium wasn't found.")

    handler = functools.partial(QuietHandler, directory=os.environ["SITE"])
    server = http.server.ThreadingHTTPServer(("127.0.0.1", 0), handler)
    (commands_in, commands_out), (replies_in, replies_out) = os.pipe(), os.pipe()

    # Chromium reads its commands from descriptor 3, and replies on 4.
    def connect_pipes():
        spares = [fcntl.fcntl(end, fcntl.F_DUPFD, 5) for end in (commands_in, replies_out)]
        os.dup2(spares[0], 3)
        os.dup2(spares[1], 4)

    with tempfile.TemporaryDirectory(ignore_cleanup_errors=True) as profile:
        browser = subprocess.Popen(
            [program, "--headless", "--no-sandbox", "--remote-debugging-pipe",
             f"--user-data-dir={profile}", *flags],
            preexec_fn=connect_pipes, close_fds=False,
            stdout=subprocess.DEVNULL, stderr=subprocess.DEVNULL,
        )
        os.close(commands_in)
        os.close(replies_out)
        threading.Thread(target=server.serve_forever, daemon=True).start()
        try:
            tab = Tab(commands_out, replies_in, f"http://127.0.0.1:{server.server_port}")
            tab.visit()
            yield tab
        finally:
            # It quits when its pipe closes.
            os.close(commands_out)
            browser.wait()


class Tab:
    def __init__(self, commands, replies, origin):
        self.commands, self.replies, self.origin = commands, replies, origin
        self.unread, self.last_id, self.session = b"", 0, None
        target = self.send("Target.createTarget", url="about:blank")
        self.session = self.send("Target.attachToTarget", flatten=True, **target)["sessionId"]

    def send(self, method, **params):
        """Sends a command of the DevTools protocol, and returns its result."""
        self.last_id += 1
        command = {"id": self.last_id, "method": method, "params": params}
        if self.session and not method.startswith("Browser."):
            command["sessionId"] = self.session
        os.write(self.commands, json.dumps(command).encode() + b"\0")
        while True:
            while b"\0" not in self.unread:
                more = os.read(self.replies, 1 << 20)
                assert more, "Chromium has quit"
                self.unread += more
            text, self.unread = self.unread.split(b"\0", 1)
            reply = json.loads(text)
            if reply.get("id") == self.last_id:
                assert "error" not in reply, reply
                return reply["result"]

    def run(self, function, *arguments):
        """Calls a JavaScript function in the page, and returns its result."""
        call = f"({function})(...{json.dumps(arguments)})"
        reply = self.send("Runtime.evaluate", expression=call, awaitPromise=True, returnByValue=True)
        assert "exceptionDetails" not in reply, reply
        return reply["result"].get("value")

    def wait_for(self, function, *arguments):
        deadline = time.monotonic() + 60
        while not self.run(function, *arguments):
            assert time.monotonic() < deadline, f"this never held: {function}"
            time.sleep(0.05)

    def settle(self):
        self.run("async () => { for (const _ of [1, 2]) await new Promise(requestAnimationFrame) }")

    def visit(self, ledger=None):
        """Opens the page with just this ledger saved, or with nothing."""
        if self.run("() => location.origin") == self.origin:
            self.run("""ledger => {
              localStorage.clear()
              if (ledger) localStorage.ledger = JSON.stringify(ledger)
            }""", ledger)
        self.send("Page.navigate", url=self.origin)
        self.wait_for("() => document.querySelector('#cloth')?.hasAttribute('width')")

    def resize(self, width, height, is_phone=False, hides_scroll_bars=False):
        """A phone's scroll bars take no room, and a desktop's do unless they're hidden."""
        self.send("Emulation.setScrollbarsHidden", hidden=hides_scroll_bars)
        self.send("Emulation.setDeviceMetricsOverride",
                  width=width, height=height, deviceScaleFactor=1, mobile=is_phone)
        self.send("Emulation.setTouchEmulationEnabled", enabled=is_phone, maxTouchPoints=5)
        self.settle()

    def set_font(self, pixels):
        self.send("Page.setFontSizes", fontSizes={"standard": pixels})
        self.wait_for("size => getComputedStyle(document.documentElement).fontSize == size", f"{pixels}px")

    def click(self, *labels):
        for label in labels:
            self.run("""label => [...document.querySelectorAll('button')]
              .findLast(it => (it.ariaLabel ?? it.textContent).startsWith(label)).click()""", label)
            self.settle()

    def is_enabled(self, label):
        return self.run("""label => [...document.querySelectorAll('button:enabled')]
          .some(it => it.textContent == label)""", label)

    def touch(self, kind, points):
        """The points are those of every finger that's then down."""
        fingers = [{"id": finger, "x": x, "y": y} for finger, (x, y) in enumerate(points)]
        self.send("Input.dispatchTouchEvent", type=kind, touchPoints=fingers)
        self.settle()

    def point_in(self, selector, across=0.5, down=0.5):
        """A point that's this share of the way across and down an element."""
        box = self.run("selector => document.querySelector(selector).getBoundingClientRect().toJSON()",
                       selector)
        return box["x"] + across * box["width"], box["y"] + down * box["height"]

    def elephant(self):
        """The middle of the second elephant on the tray cloth's bottom side."""
        return self.point_in("#cloth", 14.5 / 32, 21 / 24)
