#!/usr/bin/env python3
"""Checks what can be seen in high-contrast mode, which a page test can't turn on.

That mode replaces backgrounds but leaves an SVG's colors alone. So each thing is judged by pictures
of the page, with it and without it.
"""
import json
import sys

from chromium import open_site

# On this deal, 1 July's rain is refused and every other card accepted.
MOVES = ["turn", "umbrella"] + ["turn", "accept"] * 27 + ["turn"]

# The mode makes ordinary text readable by itself. These are the things that it can lose, with the
# contrast that they need: words in a drawing, a gauge's parts, and any bar that's drawn to scale.
LEAST_CONTRASTS = {
    "svg text": 4.5,
    ".needle path, .too-wet": 3,
    ":is(.rain-chart, .forecast) :is([style*=width], [style*=height])": 3,
}

# The first morning, a face-up card, a storm in the forecast, and the ending.
GAMES = [[], ["turn"], ["turn", "umbrella"] * 6, MOVES]

SETTLE = """async () => {
  while (!document.querySelector(".gauges")) await new Promise(done => setTimeout(done));
  const css = "* { animation: none !important; transition: none !important } .bar b { opacity: 0 }";
  document.adoptedStyleSheets = [await new CSSStyleSheet().replace(css)];
}"""

SET_OPACITY = """([selector, opacity]) =>
  document.querySelectorAll(selector).forEach(element => (element.style.opacity = opacity))"""

# For each match that has a size, gives the greatest contrast that it makes, and that at its middle.
COMPARE = """async ([selector, ...pictures]) => {
  const pens = await Promise.all(pictures.map(async picture => {
    const bytes = Uint8Array.from(atob(picture), it => it.charCodeAt());
    const bitmap = await createImageBitmap(new Blob([bytes]));
    const pen = new OffscreenCanvas(bitmap.width, bitmap.height).getContext("2d");
    pen.drawImage(bitmap, 0, 0);
    return pen;
  }));
  const linear = it => (it <= 10 ? it / 255 / 12.92 : ((it / 255 + 0.055) / 1.055) ** 2.4);
  const light = (data, at) =>
    0.2126 * linear(data[at]) + 0.7152 * linear(data[at + 1]) + 0.0722 * linear(data[at + 2]);
  const contrast = (...area) => {
    const [shown, hidden] = pens.map(pen => pen.getImageData(...area.map(it => it * 2)).data);
    let most = 1;
    for (let at = 0; at < shown.length; at += 4) {
      const ratio = (light(shown, at) + 0.05) / (light(hidden, at) + 0.05);
      most = Math.max(most, ratio, 1 / ratio);
    }
    return most;
  };
  return [...document.querySelectorAll(selector)].flatMap(element => {
    const { x, y, width, height } = element.getBoundingClientRect();
    if (width < 1 || height < 1) return [];
    const name = `${element.closest("[aria-label]")?.ariaLabel ?? ""} ${element.textContent}`;
    return [[name, contrast(x, y, width, height), contrast(x + width / 2, y + height / 2, 1, 1)]];
  });
}"""


def measure(browser, selector):
    pictures = []
    for opacity in ["", "0"]:
        browser.run(SET_OPACITY, [selector, opacity])
        pictures.append(browser.call("Page.captureScreenshot", optimizeForSpeed=True)["data"])
    browser.run(SET_OPACITY, [selector, ""])
    return browser.run(COMPARE, [selector, *pictures]) or sys.exit(f"Nothing matches {selector}.")


def faults_in(browser, url, moves):
    game = {"almanac_seed": 326, "shuffle_seed": 10113, "moves": moves}
    browser.run("game => { localStorage.game = game }", json.dumps(game))
    browser.visit(url)
    browser.run(SETTLE, None)
    for selector, least in LEAST_CONTRASTS.items():
        for name, contrast, _ in measure(browser, selector):
            if contrast < least:
                yield f"{selector} ({name}) has a contrast of {contrast:.1f}, and needs {least}."

    if moves == MOVES:
        for name, _, middle in measure(browser, ".rain-chart .bar"):
            if (middle >= 3) != ("fell" in name):
                yield f"Just the rain that fell should have a solid bar ({name})."


faults = []
with open_site() as (browser, url):
    window = {"width": 1200, "height": 1100, "deviceScaleFactor": 2, "mobile": False}
    browser.call("Emulation.setDeviceMetricsOverride", **window)
    for scheme in ["dark", "light"]:
        features = {"forced-colors": "active", "prefers-color-scheme": scheme}
        features = [{"name": name, "value": value} for name, value in features.items()]
        browser.call("Emulation.setEmulatedMedia", features=features)
        for moves in GAMES:
            faults += [f"{scheme}: {fault}" for fault in faults_in(browser, url, moves)]

sys.exit("\n".join(faults) or None)
