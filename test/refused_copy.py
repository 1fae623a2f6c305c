#!/usr/bin/env python3
"""Checks what the page says when the browser won't copy a link, which a page test can't arrange."""
import json
import pathlib
import sys

from chromium import open_site

# This is Bo's summer, and the code in his link.
FINISHED = (pathlib.Path(__file__).parent.parent / "site/src/old_saves/finished.json").read_text()
CODE = "5800a74ef59c43ebd738df862dd47b0548769d890c4edcff2157b2"
MESSAGE = "This browser wouldn't copy it. Select the link, and copy it yourself."

# Gives what the dialog says once it has tried to copy, and the link if it can be seen.
READ = """async () => {
  const status = () => document.querySelector("dialog [role=status]").textContent;
  while (!status()) await new Promise(done => setTimeout(done));
  const field = document.querySelector("dialog input[readonly]");
  return [status(), field.checkVisibility() && field.value];
}"""

with open_site() as (browser, url):
    browser.call("Browser.setPermission", permission={"name": "clipboard-write"}, setting="denied")
    stored = {"game": FINISHED, "name": json.dumps("Bo")}
    browser.run("stored => { Object.assign(localStorage, stored) }", stored)
    browser.visit(url)
    browser.click("Challenge a friend")
    browser.click("Copy link")
    shown = browser.run(READ, None)
    if shown != [MESSAGE, f"{url}#{CODE}"]:
        sys.exit(f"After a refused copy, the page shows {shown}.")
