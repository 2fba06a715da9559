#!/usr/bin/env python3
"""The page's marks can be seen with forced colors on, in a dark theme and in a light one.

A mark is judged by its pixels: the page is pictured with it, and again without it.
"""

import json

from chromium import Window, finish, start_browser

# Counts the pixels that are much lighter in one picture than in the other.
COUNT_CHANGES = """
const [one, other] = await Promise.all(%s.map(async base64 => {
  const bytes = Uint8Array.from(atob(base64), it => it.charCodeAt(0))
  const picture = await createImageBitmap(new Blob([bytes]))
  const pen = new OffscreenCanvas(picture.width, picture.height).getContext("2d")
  pen.drawImage(picture, 0, 0)
  return pen.getImageData(0, 0, picture.width, picture.height).data
}))
const lightness = (pixels, at) => 0.3 * pixels[at] + 0.6 * pixels[at + 1] + 0.1 * pixels[at + 2]
let count = 0
for (let at = 0; at < one.length; at += 4) {
  if (Math.abs(lightness(one, at) - lightness(other, at)) > 80) count++
}
return count
"""

# Returns the part of the window that a mark is drawn in.
FIND_MARK = """
document.activeElement.blur()
window.marked = all(%s)[0]
const box = (marked.closest("tr, .held-by") ?? marked).getBoundingClientRect()
return {x: box.x - 10, y: box.y - 10, width: box.width + 20, height: box.height + 20, scale: 1}
"""

HIDE_ARROW = """
const sheet = new CSSStyleSheet()
sheet.replaceSync(".past::before { visibility: hidden }")
document.adoptedStyleSheets = [sheet]
"""


def force_colors(window, theme):
    media = {
        "forced-colors": "active", "prefers-color-scheme": theme, "prefers-reduced-motion": "reduce"
    }
    features = [{"name": name, "value": value} for name, value in media.items()]
    window.call("Emulation.setEmulatedMedia", features=features)


def can_be_seen(window, selector, mark):
    clip = window.run(FIND_MARK % json.dumps(selector))
    pictures = [window.call("Page.captureScreenshot", clip=clip)["data"]]
    window.run("window.classes = marked.className")
    window.run(HIDE_ARROW if mark == "led" else f"marked.classList.remove('{mark}')")
    pictures.append(window.call("Page.captureScreenshot", clip=clip)["data"])
    window.run("marked.className = classes; document.adoptedStyleSheets = []")
    return window.run(COUNT_CHANGES % json.dumps(pictures)) >= 12


def in_round(number, card):
    return f".schedule tbody tr:nth-of-type({number}) [aria-label^='{card}']"


# These are on the page at the player's turn in round 3 of the first deal.
THIRD_ROUND = [
    (in_round(1, "Gold 2") + ".led", "led"),
    (in_round(1, "Gold 5") + ".won", "won"),
    (in_round(2, "Red 3") + ".led", "led"),
    (in_round(2, "Red 4") + ".won", "won"),
    (".schedule tbody tr:nth-of-type(3) .now", "now"),
    (".glass-table .now:has(.tint-red)", "now"),
    (".played .seat-2.best:has([aria-label^='Blue 5'])", "best"),
]

with start_browser() as browser:
    window = Window(browser)
    moves = window.play_plainly()
    faults = []
    for theme in ("dark", "light"):
        force_colors(window, theme)
        window.open(moves[:13])
        for selector, mark in THIRD_ROUND:
            if not can_be_seen(window, selector, mark):
                faults.append(f"In a {theme} theme, {selector} has no mark.")

finish(faults)
