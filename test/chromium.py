"""Serves the built page and opens it in Chromium, for the scripts beside this file."""
import contextlib
import functools
import http.server
import json
import os
import shutil
import signal
import subprocess
import sys
import tempfile
import threading

CLICK = """async label => {
  const find = () => [...document.querySelectorAll("button")]
    .find(button => (button.ariaLabel ?? button.textContent) === label);
  while (!find()) await new Promise(done => setTimeout(done));
  find().click();
}"""


class Browser:
    """One tab of a headless Chromium, which is driven over a pair of pipes."""

    def __init__(self, program, profile):
        (commands, to_browser), (from_browser, replies) = os.pipe(), os.pipe()
        flags = ["--headless", "--remote-debugging-pipe", f"--user-data-dir={profile}"]
        flags += ["--disable-background-networking", "--disable-gpu"]
        if os.environ.get("STET_NO_BROWSER_SANDBOX"):
            flags.append("--no-sandbox")

        # Chromium reads from descriptor 3, and writes to 4.
        self.process = subprocess.Popen(
            ["sh", "-c", 'exec "$@" 3<&0 4>&1 </dev/null >/dev/null 2>&1', "sh", program, *flags],
            stdin=commands,
            stdout=replies,
        )
        os.close(commands)
        os.close(replies)
        self.to_browser, self.from_browser = to_browser, from_browser
        self.unread, self.session = b"", {}
        target = self.call("Target.createTarget", url="about:blank")
        self.session = self.call("Target.attachToTarget", flatten=True, **target)
        self.call("Page.enable")

    def send(self, method, **params):
        message = {"id": 1, "method": method, "params": params, **self.session}
        os.write(self.to_browser, json.dumps(message).encode() + b"\0")

    def wait_for(self, is_wanted):
        while True:
            while b"\0" not in self.unread:
                self.unread += os.read(self.from_browser, 1 << 20) or sys.exit("Chromium stopped.")
            text, self.unread = self.unread.split(b"\0", 1)
            message = json.loads(text)
            if is_wanted(message):
                return message

    def call(self, method, **params):
        self.send(method, **params)
        reply = self.wait_for(lambda message: "id" in message)
        if "error" in reply or "exceptionDetails" in reply["result"]:
            sys.exit(f"{method} failed: {reply}")
        return reply["result"]

    def visit(self, url):
        self.call("Page.navigate", url=url)
        self.wait_for(lambda message: message.get("method") == "Page.loadEventFired")

    def run(self, function, argument):
        code = f"({function})({json.dumps(argument)})"
        reply = self.call("Runtime.evaluate", expression=code, awaitPromise=True, returnByValue=True)
        return reply["result"].get("value")

    def click(self, label):
        """Waits for the button that has this label, and presses it."""
        self.run(CLICK, label)

    def close(self):
        os.close(self.to_browser)  # Chromium quits when this pipe is closed.
        try:
            self.process.wait(20)
        except subprocess.TimeoutExpired:
            self.process.kill()


class QuietHandler(http.server.SimpleHTTPRequestHandler):
    def log_message(self, *_):
        pass


@contextlib.contextmanager
def open_site():
    """Gives a Browser that's at the page, and the page's address."""
    signal.signal(signal.SIGALRM, lambda *_: sys.exit("The page stopped answering."))
    signal.alarm(300)
    names = [os.environ.get("CHROME"), os.environ.get("CHROME_PATH"), "chromium", "google-chrome"]
    program = next((name for name in names if name and shutil.which(name)), None)
    if not program:
        sys.exit("This needs Chromium, on PATH or in CHROME_PATH.")

    handler = functools.partial(QuietHandler, directory=os.environ["SITE"])
    server = http.server.ThreadingHTTPServer(("127.0.0.1", 0), handler)
    threading.Thread(target=server.serve_forever, daemon=True).start()
    url = f"http://127.0.0.1:{server.server_port}/"
    with tempfile.TemporaryDirectory(ignore_cleanup_errors=True) as profile:
        browser = Browser(program, profile)
        try:
            browser.visit(url)
            yield browser, url
        finally:
            browser.close()
