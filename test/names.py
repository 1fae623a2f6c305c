#!/usr/bin/env python3
"""Checks that a friend's name doesn't change the order in which anything round it is drawn.

It measures where each character is, which a page test can't ask. The text itself would be right
however it was drawn.
"""
import json
import sys
import zlib

from chromium import open_site

HEBREW = "שרה"
RIGHT_TO_LEFT = [HEBREW, "سارة"]

# These links were sent by friends who had 31 hearts on deal 326 and 10113.
LINK_START = "5800a74ef59c43ebd738df862dd47b0548769d890c"
SENT = {
    "\u2069\u202eAnn": LINK_START + "ee32f3e328e1b7f32a1558948f",
    "\u202eAnn": LINK_START + "ee33f440c621459eb610",
    HEBREW: LINK_START + "db1a8da97fdb059367b1",
}

# Unicode's rules for direction go by a character's class. These are all the characters that open or
# close a run or end a paragraph, and one of each other class.
STRUCTURAL = "\u202a\u202b\u202c\u202d\u202e\u2066\u2067\u2068\u2069\n\r\x1c\x1d\x1e\x85\u2029"
OTHERS = "\u200e\u200f\u061c7+%\u0667,\u0301\u200d\t\u2028("

# Each one gets the chance to end the name's own run early, and to leave another one open.
HOSTILE = [f"A{it}\u202e{HEBREW}" for it in STRUCTURAL + OTHERS]
HOSTILE += [f"A\u2069{it}{HEBREW}" for it in STRUCTURAL[:8]]
HOSTILE += [f"A\u2029{HEBREW}", f"{HEBREW}, 12", "\u2069\u202e"]

# Gives each character of the element's text, with its left edge if it takes up any room.
MEASURE = """async selector => {
  while (!document.querySelector(selector)) await new Promise(done => setTimeout(done));
  document.getAnimations().forEach(animation => animation.cancel());
  const element = document.querySelector(selector);
  element.style.whiteSpace = "nowrap";
  const texts = document.createTreeWalker(element, NodeFilter.SHOW_TEXT), drawn = [];
  for (let text; (text = texts.nextNode()); ) {
    for (let at = 0; at < text.length; at++) {
      const range = new Range();
      range.setStart(text, at);
      range.setEnd(text, at + 1);
      const box = range.getBoundingClientRect();
      drawn.push([text.data[at], box.width > 0 ? box.left : null]);
    }
  }
  return drawn;
}"""


def code_for(name):
    """The same challenge under another name, by the layout in rules/challenge.stet."""
    start = bytes.fromhex(LINK_START)
    veiled = bytes(byte ^ (at * 167 + 89) % 256 for at, byte in enumerate(name.encode(), len(start)))
    return (start + veiled + zlib.crc32(start + veiled).to_bytes(4, "big")).hex()


def check_order(browser, name, selector, before, after):
    drawn = browser.run(MEASURE, selector)
    text = "".join(character for character, _ in drawn)
    if not (text.startswith(before) and text.endswith(after)):
        sys.exit(f"With the name {name!a}, {selector} says {text!a}.")

    def edges(part):
        return [left for character, left in part if left is not None and character != " "]

    end = len(drawn) - len(after)
    own = edges(drawn[len(before) : end])
    line = edges(drawn[: len(before)]) + sorted(own) + edges(drawn[end:])
    if not own or line != sorted(line) or (name in RIGHT_TO_LEFT and own != sorted(own)[::-1]):
        seen = "".join(it for it, left in sorted(drawn, key=lambda it: it[1] or 0) if left)
        sys.exit(f"With the name {name!a}, {selector} is drawn as {seen!a}.")


def check_name(browser, url, name, code):
    browser.run("() => localStorage.clear()", None)
    browser.visit(f"{url}?afresh#{code}")
    check_order(browser, name, "dialog h2", "", " challenges you to their summer")
    browser.click("Take it on")
    check_order(browser, name, ".against", "Playing against ", "")

    # This skips to the last night, and puts a line that an earlier version wrote in the book.
    game = json.loads(browser.run("() => localStorage.game", None))
    game["moves"] = ["turn", "accept"] * 28
    line = {"number": 1, "hearts": 9, "failed_crops": 1, "storm": "Rain", "storm_units": 4}
    book = {"summers": [{**line, "against": f"{name}, 31"}]}
    stored = {"game": json.dumps(game), "records": json.dumps(book)}
    browser.run("stored => { Object.assign(localStorage, stored) }", stored)
    browser.visit(url)

    browser.click("Face the last night")
    check_order(browser, name, ".result", "", " beat you, 31 to 30")
    browser.click("Compare summers")
    check_order(browser, name, ".comparison h2", "", " beat you, 31 to 30")
    browser.click("Back to the village")
    browser.click("Record book")
    for row in [1, 2]:
        cell = f"[aria-label='Record book'] tbody tr:nth-child({row} of :has(.wrap)) .wrap"
        check_order(browser, name, cell, "", ", 31")


with open_site() as (browser, url):
    for name, code in SENT.items():
        check_name(browser, url, name, code)
    for name in RIGHT_TO_LEFT + HOSTILE:
        check_name(browser, url, name, code_for(name))
