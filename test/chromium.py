"""Opens the built site in real tabs of Chromium, each with its own process and its own clock."""
import contextlib
import fcntl
import functools
import http.server
import json
import os
import shutil
import subprocess
import sys
import tempfile
import threading
import time

PATIENCE = 60  # In seconds.

# The game that you lose to Aunt Marge by 41 hearts to 44, partway through and at its end.
FOUR_MOVES = "?deal=7&with=marge&moves=Clyde,Ingrid,Stew,Edna"
ENDING = FOUR_MOVES + ",Lottie,Jarvis,Norma,Rita,Hugo,Midge"


class PageLeft(Exception):
    """The tab went on to another page before it had answered."""


class QuietHandler(http.server.SimpleHTTPRequestHandler):
    def log_message(self, *_):
        pass


class Browser:
    """Speaks the DevTools protocol over Chromium's pipes."""

    def __init__(self, origin, commands, replies):
        self.origin, self.commands, self.replies = origin, commands, replies
        self.last_id, self.unread = 0, b""

    def send(self, method, session=None, **params):
        self.last_id += 1
        message = {"id": self.last_id, "method": method, "params": params}
        if session:
            message["sessionId"] = session
        os.write(self.commands, json.dumps(message).encode() + b"\0")
        return self.last_id

    def call(self, method, session=None, **params):
        sent = self.send(method, session, **params)
        while True:
            while b"\0" not in self.unread:
                more = os.read(self.replies, 1 << 20)
                assert more, "Chromium has gone"
                self.unread += more
            text, self.unread = self.unread.split(b"\0", 1)
            reply = json.loads(text)
            if reply.get("id") == sent:
                if reply.get("error", {}).get("message") == "Inspected target navigated or closed":
                    raise PageLeft
                assert "error" not in reply, reply
                return reply["result"]

    @contextlib.contextmanager
    def fresh_tabs(self, count):
        """Blank tabs that share their storage, which starts empty."""
        context = self.call("Target.createBrowserContext")["browserContextId"]
        yield [Tab(self, context) for _ in range(count)]
        self.call("Target.disposeBrowserContext", browserContextId=context)


class Tab:
    def __init__(self, browser, context):
        self.browser = browser
        target = browser.call(
            "Target.createTarget", url="about:blank", browserContextId=context, newWindow=True
        )
        self.session = browser.call("Target.attachToTarget", flatten=True, **target)["sessionId"]
        self.call(
            "Emulation.setDeviceMetricsOverride",
            width=1280, height=900, deviceScaleFactor=1, mobile=False,
        )

    def call(self, method, **params):
        return self.browser.call(method, self.session, **params)

    def run(self, script):
        reply = self.call("Runtime.evaluate", expression=script, returnByValue=True, awaitPromise=True)
        assert "exceptionDetails" not in reply, reply
        return reply["result"].get("value")

    def start(self, script):
        """Runs a script without waiting for it."""
        self.browser.send("Runtime.evaluate", self.session, expression=script)

    def until(self, condition):
        deadline = time.monotonic() + PATIENCE
        while not self.run(f"!!({condition})"):
            assert time.monotonic() < deadline, f"never true: {condition}\n{self.texts('body')}"
            time.sleep(0.01)

    def start_loading(self, query):
        self.run("window.isLeaving = true")
        self.browser.send("Page.navigate", self.session, url=f"{self.browser.origin}/{query}")

    def finish_loading(self):
        has_loaded = "!window.isLeaving && document.querySelector('.prompt')"
        try:
            self.until(has_loaded)
        except PageLeft:  # It was the old page that was asked.
            self.until(has_loaded)

    def visit(self, query):
        self.start_loading(query)
        self.finish_loading()

    def reload(self):
        self.visit(self.run("location.search"))

    def click(self, label):
        button = f"""[...document.querySelectorAll('button')]
            .find(it => (it.ariaLabel ?? it.textContent) == {json.dumps(label)})"""
        self.until(button)
        self.run(f"{button}.click()")

    def texts(self, selector):
        return self.run(f"[...document.querySelectorAll('{selector}')].map(it => it.textContent)")


@contextlib.contextmanager
def chromium():
    program = os.environ.get("CHROME_PATH") or shutil.which("chromium")
    if not program:
        with open(os.environ["SKIP_FILE"], "w") as reason:
            reason.write("it needs Chromium")
        sys.exit(0)

    handler = functools.partial(QuietHandler, directory=os.environ["SITE"])
    server = http.server.ThreadingHTTPServer(("127.0.0.1", 0), handler)
    threading.Thread(target=server.serve_forever, daemon=True).start()
    (its_input, commands), (replies, its_output) = os.pipe(), os.pipe()

    def hand_over_pipes():  # Chromium reads from 3, and writes to 4.
        copies = [fcntl.fcntl(end, fcntl.F_DUPFD_CLOEXEC, 10) for end in (its_input, its_output)]
        os.dup2(copies[0], 3)
        os.dup2(copies[1], 4)

    with tempfile.TemporaryDirectory(ignore_cleanup_errors=True) as profile:
        flags = ["--headless", "--no-sandbox", "--remote-debugging-pipe", f"--user-data-dir={profile}"]
        process = subprocess.Popen(
            [program, *flags], preexec_fn=hand_over_pipes, close_fds=False, stderr=subprocess.DEVNULL
        )
        os.close(its_output)
        browser = Browser(f"http://127.0.0.1:{server.server_port}", commands, replies)
        try:
            yield browser
        finally:
            os.close(commands)  # That ends it.
            process.wait(PATIENCE)


def run_cases(cases, tab_count):
    """Runs each case in fresh tabs, and exits with 1 if any failed. A case is a name, and a function
    that takes the tabs and returns whether it passed."""
    failures = 0
    with chromium() as browser:
        for name, case in cases:
            with browser.fresh_tabs(tab_count) as tabs:
                has_passed = case(*tabs)
                print("ok  " if has_passed else "FAIL", name, flush=True)
                failures += not has_passed
    sys.exit(failures > 0)
