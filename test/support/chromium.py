"""Drives the built site in Chromium, for what Stet's page tests can't set up."""
import contextlib
import functools
import http.server
import json
import os
import shutil
import subprocess
import tempfile
import threading
import time


class QuietHandler(http.server.SimpleHTTPRequestHandler):
    def log_message(self, *_):
        pass


@contextlib.contextmanager
def open_browser():
    handler = functools.partial(QuietHandler, directory=os.environ["SITE"])
    server = http.server.ThreadingHTTPServer(("127.0.0.1", 0), handler)
    threading.Thread(target=server.serve_forever, daemon=True).start()
    with tempfile.TemporaryDirectory(ignore_cleanup_errors=True) as profile:
        program = os.environ.get("CHROME_PATH") or shutil.which("chromium") or "google-chrome"
        flags = ["--headless", "--disable-gpu", "--remote-debugging-pipe"]
        flags.append(f"--user-data-dir={profile}")

        # Root can't have Chromium's sandbox.
        if os.geteuid() == 0:
            flags.append("--no-sandbox")

        # Chromium takes commands on descriptor 3, and answers on 4.
        process = subprocess.Popen(
            ["sh", "-c", 'exec "$@" 3<&0 4>&1 >/dev/null 2>&1', "sh", program, *flags],
            stdin=subprocess.PIPE,
            stdout=subprocess.PIPE,
        )
        try:
            yield Browser(process, f"http://127.0.0.1:{server.server_port}/")
        finally:
            process.terminate()
            process.wait()
            server.shutdown()


class Browser:
    def __init__(self, process, address):
        self.process, self.address = process, address
        self.sent, self.unread = 0, b""

    def send(self, method, **message):
        self.sent += 1
        command = json.dumps({"id": self.sent, "method": method, **message})
        self.process.stdin.write(command.encode() + b"\0")
        self.process.stdin.flush()
        while True:
            while b"\0" not in self.unread:
                more = self.process.stdout.read1()
                assert more, "Chromium has stopped"
                self.unread += more
            text, self.unread = self.unread.split(b"\0", 1)
            reply = json.loads(text)
            if reply.get("id") == self.sent:
                assert "error" not in reply, (method, reply["error"])
                return reply["result"]

    @contextlib.contextmanager
    def open_tab(self, width, height, water="brook", number=1, is_touch=False, pixel_ratio=1):
        """Opens this mystery, with no saved work."""
        context = self.send("Target.createBrowserContext")
        target = self.send("Target.createTarget", params={"url": "about:blank", **context})
        attached = self.send("Target.attachToTarget", params={**target, "flatten": True})
        tab = Tab(self, attached["sessionId"])
        tab.send(
            "Emulation.setDeviceMetricsOverride",
            width=width, height=height, deviceScaleFactor=pixel_ratio, mobile=is_touch,
        )
        tab.send("Emulation.setTouchEmulationEnabled", enabled=is_touch)
        tab.send("Page.enable")
        site = json.dumps({"water": water, "number": number})
        tab.send("Page.addScriptToEvaluateOnNewDocument", source=f"localStorage.site = '{site}'")
        tab.send("Page.navigate", url=self.address)
        tab.wait_for(".sheet")
        yield tab
        self.send("Target.disposeBrowserContext", params=context)


# A target is a control's whole label, or else a CSS selector.
FIND = """target => [...document.querySelectorAll("button, [role]")].find(
  control => (control.ariaLabel ?? control.textContent.trim()) == target
) ?? document.querySelector(target)"""

SETTLE = """async () => {
  for (let frame = 0; frame < 2; frame++) await new Promise(requestAnimationFrame)
  for (const animation of document.getAnimations()) animation.finish()
}"""


class Tab:
    def __init__(self, browser, session):
        self.browser, self.session = browser, session

    def send(self, method, **params):
        return self.browser.send(method, params=params, sessionId=self.session)

    def run(self, function, *arguments):
        """Calls a JavaScript function in the page."""
        call = f"({function})(...{json.dumps(arguments)})"
        reply = self.send("Runtime.evaluate", expression=call, awaitPromise=True, returnByValue=True)
        assert "exceptionDetails" not in reply, (arguments, reply["exceptionDetails"])
        return reply["result"].get("value")

    def run_on(self, target, function):
        return self.run(f"target => ({function})(({FIND})(target))", target)

    def has(self, selector):
        return self.run("selector => document.querySelector(selector) != null", selector)

    def wait_for(self, selector):
        deadline = time.monotonic() + 60
        while not self.has(selector):
            assert time.monotonic() < deadline, f"{selector} never came"
            time.sleep(0.05)

    def settle(self):
        self.run(SETTLE)

    def click(self, *targets, event="click"):
        """Sends the event straight to each target in turn, wherever it is on the page."""
        for target in targets:
            sent = f"new MouseEvent('{event}', {{ bubbles: true, cancelable: true }})"
            self.run_on(target, f"element => element.dispatchEvent({sent})")
            self.settle()

    def press(self, target, key):
        self.run_on(target, "element => element.focus({ preventScroll: true })")
        for kind in ["keyDown", "keyUp"]:
            self.send("Input.dispatchKeyEvent", type=kind, key=key)
        self.settle()

    def box(self, target):
        """Its left, top, width and height, in CSS pixels from the corner of what's on screen."""
        return self.run_on(target, """element => {
          const { x, y, width, height } = element.getBoundingClientRect()
          return [x - visualViewport.offsetLeft, y - visualViewport.offsetTop, width, height]
        }""")

    def touch(self, kind, fingers):
        """`fingers` has a point for each finger's number, measured as a box is."""
        points = [{"id": finger, "x": x, "y": y} for finger, (x, y) in fingers.items()]
        self.send("Input.dispatchTouchEvent", type=kind, touchPoints=points)
        self.settle()
