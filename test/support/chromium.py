"""Drives the built page in Chromium, with the browser's own input and clock.

Page tests run on a scripted clock, where an event is always handled at the moment that it happens.
Here input is sent without waiting for the page, as a person's is. Times are in milliseconds.
"""
import contextlib
import fcntl
import functools
import http.server
import json
import os
import queue
import shutil
import subprocess
import sys
import tempfile
import threading
import time

PATIENCE_SECONDS = 120


class QuietHandler(http.server.SimpleHTTPRequestHandler):
    def log_message(self, *_):
        pass


class Browser:
    """Speaks the DevTools protocol, which Chromium reads from file 3 and writes to file 4."""

    def __init__(self, program, profile, address):
        self.address = address
        self.replies = {}
        its_input, self.output = os.pipe()
        self.input, its_output = os.pipe()

        def connect():
            ends = [fcntl.fcntl(end, fcntl.F_DUPFD, 10) for end in (its_input, its_output)]
            os.dup2(ends[0], 3)
            os.dup2(ends[1], 4)

        flags = ["--headless", "--remote-debugging-pipe", "--mute-audio", "--no-first-run",
                 "--disable-background-networking", f"--user-data-dir={profile}"]
        if os.geteuid() == 0:
            flags.append("--no-sandbox")  # Chromium won't start as root otherwise.
        self.process = subprocess.Popen([program, *flags], preexec_fn=connect, close_fds=False,
                                        stdout=subprocess.DEVNULL, stderr=subprocess.DEVNULL)
        os.close(its_input)
        os.close(its_output)
        threading.Thread(target=self.listen, daemon=True).start()

    def listen(self):
        unread = b""
        while chunk := os.read(self.input, 1 << 16):
            *messages, unread = (unread + chunk).split(b"\0")
            for message in map(json.loads, messages):
                if "id" in message:
                    self.replies[message["id"]].put(message)

    def send(self, method, session=None, **params):
        """Returns a function that waits for the answer."""
        message = {"id": len(self.replies), "method": method, "params": params}
        reply = self.replies[message["id"]] = queue.Queue()
        if session:
            message["sessionId"] = session
        os.write(self.output, json.dumps(message).encode() + b"\0")

        def answer():
            got = reply.get(timeout=PATIENCE_SECONDS)
            assert "error" not in got, f"{method}: {got['error']}"
            return got["result"]

        return answer

    @contextlib.contextmanager
    def open_page(self, width=1366, height=768, slowed=1, has_touch=False):
        """Opens the page as a new visitor."""
        context = self.send("Target.createBrowserContext")()
        target = self.send("Target.createTarget", url="about:blank", **context)()
        page = Page(self, self.send("Target.attachToTarget", flatten=True, **target)()["sessionId"])
        page.call("Emulation.setDeviceMetricsOverride",
                  width=width, height=height, deviceScaleFactor=1, mobile=has_touch)
        page.call("Emulation.setTouchEmulationEnabled", enabled=has_touch)
        page.call("Page.navigate", url=self.address)
        page.wait_for("!!document.querySelector('.pad')")
        page.settle()
        page.call("Emulation.setCPUThrottlingRate", rate=slowed)
        yield page
        self.send("Target.disposeBrowserContext", **context)()


class Page:
    def __init__(self, browser, session):
        self.browser, self.session = browser, session

    def call(self, method, **params):
        return self.browser.send(method, self.session, **params)()

    def evaluate(self, script):
        answer = self.call("Runtime.evaluate", expression=script, returnByValue=True, awaitPromise=True)
        assert "exceptionDetails" not in answer, answer
        return answer["result"].get("value")

    def wait_for(self, script):
        deadline = time.monotonic() + PATIENCE_SECONDS
        while not self.evaluate(script):
            assert time.monotonic() < deadline, f"gave up waiting for {script}"
            time.sleep(0.05)

    def settle(self):
        self.evaluate("new Promise(done => requestAnimationFrame(() => requestAnimationFrame(done)))")

    def keep_busy(self):
        """From now on, the page only gets round to its events a few times a second."""
        self.evaluate("""setInterval(() => {
          for (const until = performance.now() + 180; performance.now() < until;);
        }, 200)""")

    def texts(self, selector):
        return self.evaluate(
            f"[...document.querySelectorAll({json.dumps(selector)})].map(it => it.textContent)")

    def sheet(self):
        """The letters and the names on the sheet."""
        return " ".join(self.texts(".staff .letter")), self.texts(".staff .name")

    def middle_of(self, label):
        """Brings the button, link or pad with this label into sight, and says where it is."""
        return self.evaluate(f"""{{
          const found = [...document.querySelectorAll('button, a, .cap')]
            .find(it => (it.ariaLabel ?? it.textContent) == {json.dumps(label)})
          found.scrollIntoView({{ block: 'nearest' }})
          const box = found.getBoundingClientRect();
          [box.x + box.width / 2, box.y + box.height / 2]
        }}""")

    def perform(self, events):
        """Sends each event when it's due. It carries that time, so this script may run late too."""
        start = time.time()
        answers = []
        for at, method, params in sorted(events, key=lambda event: event[0]):
            due = start + at / 1000
            time.sleep(max(0, due - time.time()))
            answers.append(self.browser.send(method, self.session, timestamp=due, **params))
        for answer in answers:
            answer()
        self.settle()

    def click(self, label):
        self.perform(click(self.middle_of(label)))


def key(letter, at=0, held=70):
    named = {"key": letter, "code": f"Key{letter.upper()}"}
    return [(at, "Input.dispatchKeyEvent", {"type": "keyDown", **named}),
            (at + held, "Input.dispatchKeyEvent", {"type": "keyUp", **named})]


def click(point, at=0, count=1, button="left"):
    mouse = {"x": point[0], "y": point[1], "button": button, "clickCount": count}
    return [(at, "Input.dispatchMouseEvent", {"type": "mousePressed", **mouse}),
            (at + 70, "Input.dispatchMouseEvent", {"type": "mouseReleased", **mouse})]


def tap(point, at=0):
    finger, rolled = {"x": point[0], "y": point[1]}, {"x": point[0] + 2, "y": point[1]}
    return [(at, "Input.dispatchTouchEvent", {"type": "touchStart", "touchPoints": [finger]}),
            (at + 35, "Input.dispatchTouchEvent", {"type": "touchMove", "touchPoints": [rolled]}),
            (at + 70, "Input.dispatchTouchEvent", {"type": "touchEnd", "touchPoints": []})]


def run(*tests):
    """Gives each test a browser that's served the built site, and fails if any of them does."""
    names = [os.environ.get("CHROME_PATH"), os.environ.get("CHROME"), "chromium", "google-chrome"]
    program = next(filter(None, (shutil.which(name) for name in names if name)), None)
    assert program, "this needs Chromium"
    handler = functools.partial(QuietHandler, directory=os.environ["SITE"])
    server = http.server.ThreadingHTTPServer(("127.0.0.1", 0), handler)
    threading.Thread(target=server.serve_forever, daemon=True).start()
    failures = 0
    with tempfile.TemporaryDirectory(ignore_cleanup_errors=True) as profile:
        browser = Browser(program, profile, f"http://127.0.0.1:{server.server_port}/")
        try:
            for test in tests:
                for case, found, wanted in test(browser):
                    if found != wanted:
                        print(f"{test.__name__}, {case}: found {found}, and not {wanted}")
                        failures += 1
        finally:
            browser.send("Browser.close")
            try:
                browser.process.wait(10)
            except subprocess.TimeoutExpired:
                browser.process.kill()
    sys.exit(1 if failures else 0)
