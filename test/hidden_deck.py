#!/usr/bin/env python3
"""Plays pairs of games on the built page, and checks that they're drawn alike until a card differs.
A pair that differs only in the rival's choices has to be drawn alike until the last night.

It compares the whole document after every move, so it would see a leak through a drawing, a label,
a class or hidden text. A page test can't ask for that, which is why this is a script.
"""
import difflib
import functools
import http.server
import json
import os
import re
import shutil
import signal
import subprocess
import sys
import tempfile
import threading

# A plan has a letter for each day: a to accept, and u for the umbrella.
ACCEPT_ALL = "a" * 28
REFUSE_ALL = "u" * 28
REFUSE_THREE = "uaaaaaauaaaaaaauaaaaaaaaaaaa"
REFUSE_LATE = "a" * 22 + "u" * 6

# Each pair has two shuffles, a plan, and the first day on which they turn different cards. They
# were found by trying a few million seeds with almanac 1.
PAIRS = [
    # These were dealt in different orders.
    (8, 16, ACCEPT_ALL, 5),
    (12, 37, ACCEPT_ALL, 12),
    (5656, 6049, ACCEPT_ALL, 20),
    (41455, 159177, REFUSE_THREE, 27),
    (9310, 148044, REFUSE_ALL, 18),
    # These were dealt the same 28 cards in the same order, but a shower went back elsewhere.
    (1026343, 2220530, REFUSE_THREE, 4),
    (108043, 2098057, REFUSE_ALL, 13),
    (974862, 2267931, REFUSE_THREE, 19),
    (678293, 1242553, REFUSE_LATE, 27),
    # No card tells these apart, so even their endings are the same, but for the Verger's score.
    (82844, 546629, REFUSE_LATE, None),
]

# These are two friends' choices on one deal, for a player who follows REFUSE_THREE.
RIVALS = (ACCEPT_ALL, REFUSE_ALL)

# Presses each button in turn, and returns the face-up card and the document before and after each.
PLAY = """async buttons => {
  // Painting would take most of the time, and adds nothing to the document.
  document.adoptedStyleSheets = [await new CSSStyleSheet().replace("body { display: none }")];
  const html = () => document.documentElement.outerHTML;
  const pause = () => new Promise(done => setTimeout(done));
  const look = () => [document.querySelector(".flip .face")?.ariaLabel, html()];
  while (!document.querySelector(".deck")) await pause();
  await pause();
  const seen = [look()];
  for (const button of buttons) {
    const before = html();
    document.querySelector(button).click();
    do await pause(); while (html() === before);
    seen.push(look());
  }
  return seen;
}"""


class Browser:
    """One tab of a headless Chromium, which is driven over a pair of pipes."""

    def __init__(self, program, profile):
        (commands, to_browser), (from_browser, replies) = os.pipe(), os.pipe()
        flags = ["--headless", "--remote-debugging-pipe", f"--user-data-dir={profile}"]
        flags += ["--disable-background-networking", "--disable-gpu"]
        if os.environ.get("STET_NO_BROWSER_SANDBOX"):
            flags.append("--no-sandbox")

        # Chromium reads from descriptor 3, and writes to 4.
        self.process = subprocess.Popen(
            ["sh", "-c", 'exec "$@" 3<&0 4>&1 </dev/null >/dev/null 2>&1', "sh", program, *flags],
            stdin=commands,
            stdout=replies,
        )
        os.close(commands)
        os.close(replies)
        self.to_browser, self.from_browser = to_browser, from_browser
        self.unread, self.session = b"", {}
        target = self.call("Target.createTarget", url="about:blank")
        self.session = self.call("Target.attachToTarget", flatten=True, **target)
        self.call("Page.enable")

    def send(self, method, **params):
        message = {"id": 1, "method": method, "params": params, **self.session}
        os.write(self.to_browser, json.dumps(message).encode() + b"\0")

    def wait_for(self, is_wanted):
        while True:
            while b"\0" not in self.unread:
                self.unread += os.read(self.from_browser, 1 << 20) or sys.exit("Chromium stopped.")
            text, self.unread = self.unread.split(b"\0", 1)
            message = json.loads(text)
            if is_wanted(message):
                return message

    def call(self, method, **params):
        self.send(method, **params)
        reply = self.wait_for(lambda message: "id" in message)
        if "error" in reply or "exceptionDetails" in reply["result"]:
            sys.exit(f"{method} failed: {reply}")
        return reply["result"]

    def visit(self, url):
        self.call("Page.navigate", url=url)
        self.wait_for(lambda message: message.get("method") == "Page.loadEventFired")

    def run(self, function, argument):
        code = f"({function})({json.dumps(argument)})"
        reply = self.call("Runtime.evaluate", expression=code, awaitPromise=True, returnByValue=True)
        return reply["result"].get("value")

    def close(self):
        os.close(self.to_browser)  # Chromium quits when this pipe is closed.
        try:
            self.process.wait(20)
        except subprocess.TimeoutExpired:
            self.process.kill()


def play(browser, url, shuffle_seed, buttons, **more):
    saved = json.dumps({"almanac_seed": 1, "shuffle_seed": shuffle_seed, "moves": [], **more})
    browser.run("saved => { localStorage.clear(); localStorage.game = saved }", saved)
    browser.visit(url)
    return browser.run(PLAY, buttons)


def buttons_for(plan):
    return [
        button
        for letter in plan
        for button in (".deck", ".choice-umbrella" if letter == "u" else ".choice-accept")
    ] + [".deck"]


def check_pair(browser, url, one, other, plan, parting_day):
    buttons = buttons_for(plan)
    if parting_day:
        buttons = buttons[: 2 * parting_day - 1]

    steps = list(zip(play(browser, url, one, buttons), play(browser, url, other, buttons)))
    if parting_day:
        (card, _), (other_card, _) = steps.pop()
        if card == other_card:
            sys.exit(f"Shuffles {one} and {other} were meant to differ on day {parting_day}.")
    else:
        steps[-1] = [(card, without_result(page)) for card, page in steps[-1]]

    check_alike(steps, f"Shuffles {one} and {other}")


def without_result(ending):
    """The Verger makes other choices, and so may turn cards that tell two shuffles apart."""
    rest, count = re.subn(r'<p class="result\b.*?</p>', "", ending)
    if count != 1:
        sys.exit("The ending was meant to have one result.")
    return rest


def check_rivals(browser, url):
    friends = [{"name": "Ann", "plan": list(plan.upper())} for plan in RIVALS]
    games = [play(browser, url, 1, buttons_for(REFUSE_THREE), friend=it) for it in friends]
    steps = list(zip(*games))
    (_, ending), (_, other_ending) = steps.pop()
    if ending == other_ending:
        sys.exit("The two rivals were meant to give different results.")

    check_alike(steps, "The two rivals")


def check_alike(steps, names):
    for moves, ((_, page), (_, other_page)) in enumerate(steps):
        if page != other_page:
            tags = [html.replace("<", "\n<").splitlines() for html in (page, other_page)]
            print(*list(difflib.unified_diff(*tags, n=1, lineterm=""))[:30], sep="\n")
            sys.exit(f"{names} can be told apart after {moves} moves.")


class QuietHandler(http.server.SimpleHTTPRequestHandler):
    def log_message(self, *_):
        pass


def main():
    signal.signal(signal.SIGALRM, lambda *_: sys.exit("The page stopped answering."))
    signal.alarm(300)
    names = [os.environ.get("CHROME"), os.environ.get("CHROME_PATH"), "chromium", "google-chrome"]
    program = next((name for name in names if name and shutil.which(name)), None)
    if not program:
        sys.exit("This needs Chromium, on PATH or in CHROME_PATH.")

    handler = functools.partial(QuietHandler, directory=os.environ["SITE"])
    server = http.server.ThreadingHTTPServer(("127.0.0.1", 0), handler)
    threading.Thread(target=server.serve_forever, daemon=True).start()
    url = f"http://127.0.0.1:{server.server_port}/"
    with tempfile.TemporaryDirectory(ignore_cleanup_errors=True) as profile:
        browser = Browser(program, profile)
        try:
            browser.visit(url)
            for pair in PAIRS:
                check_pair(browser, url, *pair)
            check_rivals(browser, url)
        finally:
            browser.close()


main()
