#!/usr/bin/env python3
"""Plays pairs of games on the built page, and checks that they're drawn alike until a card differs.
A pair that differs only in the rival's choices has to be drawn alike until the last night.

It compares the whole document after every move, so it would see a leak through a drawing, a label,
a class or hidden text. A page test can't ask for that, which is why this is a script.
"""
import difflib
import json
import re
import sys

from chromium import open_site

# A plan has a letter for each day: a to accept, and u for the umbrella.
ACCEPT_ALL = "a" * 28
REFUSE_ALL = "u" * 28
REFUSE_THREE = "uaaaaaauaaaaaaauaaaaaaaaaaaa"
REFUSE_LATE = "a" * 22 + "u" * 6

# Each pair has two shuffles, a plan, and the first day on which they turn different cards. They
# were found by trying a few million seeds with almanac 1.
PAIRS = [
    # These were dealt in different orders.
    (8, 16, ACCEPT_ALL, 5),
    (12, 37, ACCEPT_ALL, 12),
    (5656, 6049, ACCEPT_ALL, 20),
    (41455, 159177, REFUSE_THREE, 27),
    (9310, 148044, REFUSE_ALL, 18),
    # These were dealt the same 28 cards in the same order, but a shower went back elsewhere.
    (1026343, 2220530, REFUSE_THREE, 4),
    (108043, 2098057, REFUSE_ALL, 13),
    (974862, 2267931, REFUSE_THREE, 19),
    (678293, 1242553, REFUSE_LATE, 27),
    # No card tells these apart, so even their endings are the same, but for the Verger's score.
    (82844, 546629, REFUSE_LATE, None),
]

# These are two friends' choices on one deal, for a player who follows REFUSE_THREE.
RIVALS = (ACCEPT_ALL, REFUSE_ALL)

# Presses each button in turn, and returns the face-up card and the document before and after each.
PLAY = """async buttons => {
  // Painting would take most of the time, and adds nothing to the document.
  document.adoptedStyleSheets = [await new CSSStyleSheet().replace("body { display: none }")];
  const html = () => document.documentElement.outerHTML;
  const pause = () => new Promise(done => setTimeout(done));
  const look = () => [document.querySelector(".flip .face")?.ariaLabel, html()];
  while (!document.querySelector(".deck")) await pause();
  await pause();
  const seen = [look()];
  for (const button of buttons) {
    const before = html();
    document.querySelector(button).click();
    do await pause(); while (html() === before);
    seen.push(look());
  }
  return seen;
}"""


def play(browser, url, shuffle_seed, buttons, **more):
    saved = json.dumps({"almanac_seed": 1, "shuffle_seed": shuffle_seed, "moves": [], **more})
    browser.run("saved => { localStorage.clear(); localStorage.game = saved }", saved)
    browser.visit(url)
    return browser.run(PLAY, buttons)


def buttons_for(plan):
    return [
        button
        for letter in plan
        for button in (".deck", ".choice-umbrella" if letter == "u" else ".choice-accept")
    ] + [".deck"]


def check_pair(browser, url, one, other, plan, parting_day):
    buttons = buttons_for(plan)
    if parting_day:
        buttons = buttons[: 2 * parting_day - 1]

    steps = list(zip(play(browser, url, one, buttons), play(browser, url, other, buttons)))
    if parting_day:
        (card, _), (other_card, _) = steps.pop()
        if card == other_card:
            sys.exit(f"Shuffles {one} and {other} were meant to differ on day {parting_day}.")
    else:
        steps[-1] = [(card, without_result(page)) for card, page in steps[-1]]

    check_alike(steps, f"Shuffles {one} and {other}")


def without_result(ending):
    """The Verger makes other choices, and so may turn cards that tell two shuffles apart."""
    rest, count = re.subn(r'<p class="result\b.*?</p>', "", ending)
    if count != 1:
        sys.exit("The ending was meant to have one result.")
    return rest


def check_rivals(browser, url):
    friends = [{"name": "Ann", "plan": list(plan.upper())} for plan in RIVALS]
    games = [play(browser, url, 1, buttons_for(REFUSE_THREE), friend=it) for it in friends]
    steps = list(zip(*games))
    (_, ending), (_, other_ending) = steps.pop()
    if ending == other_ending:
        sys.exit("The two rivals were meant to give different results.")

    check_alike(steps, "The two rivals")


def check_alike(steps, names):
    for moves, ((_, page), (_, other_page)) in enumerate(steps):
        if page != other_page:
            tags = [html.replace("<", "\n<").splitlines() for html in (page, other_page)]
            print(*list(difflib.unified_diff(*tags, n=1, lineterm=""))[:30], sep="\n")
            sys.exit(f"{names} can be told apart after {moves} moves.")


with open_site() as (browser, url):
    for pair in PAIRS:
        check_pair(browser, url, *pair)
    check_rivals(browser, url)
