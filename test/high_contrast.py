#!/usr/bin/env python3
"""The page's marks can be seen with forced colors on, in a dark theme and in a light one.

A mark is judged by its pixels: the page is pictured with it, and again without it.
"""

import json
import pathlib
import re

from chromium import Window, finish, start_browser

# Counts the pixels that are much lighter in one picture than in the other.
COUNT_CHANGES = """
const [one, other] = await Promise.all(%s.map(async base64 => {
  const bytes = Uint8Array.from(atob(base64), it => it.charCodeAt(0))
  const picture = await createImageBitmap(new Blob([bytes]))
  const pen = new OffscreenCanvas(picture.width, picture.height).getContext("2d")
  pen.drawImage(picture, 0, 0)
  return pen.getImageData(0, 0, picture.width, picture.height).data
}))
const lightness = (pixels, at) => 0.3 * pixels[at] + 0.6 * pixels[at + 1] + 0.1 * pixels[at + 2]
let count = 0
for (let at = 0; at < one.length; at += 4) {
  if (Math.abs(lightness(one, at) - lightness(other, at)) > 80) count++
}
return count
"""

# Returns the part of the window that a mark is drawn in.
FIND_MARK = """
document.activeElement.blur()
window.marked = all(%s)[0]
const box = (marked.closest("tr, .held-by") ?? marked).getBoundingClientRect()
return {x: box.x - 10, y: box.y - 10, width: box.width + 20, height: box.height + 20, scale: 1}
"""

HIDE_ARROW = """
const sheet = new CSSStyleSheet()
sheet.replaceSync(".past::before { visibility: hidden }")
document.adoptedStyleSheets = [sheet]
"""

# Any other mark goes with its class. The arrow keeps its space, so that nothing beside it moves.
HIDE_MARK = {"led": HIDE_ARROW, "pressed": "marked.ariaPressed = 'false'"}


def force_colors(window, theme):
    media = {
        "forced-colors": "active", "prefers-color-scheme": theme, "prefers-reduced-motion": "reduce"
    }
    features = [{"name": name, "value": value} for name, value in media.items()]
    window.call("Emulation.setEmulatedMedia", features=features)


def can_be_seen(window, selector, mark):
    clip = window.run(FIND_MARK % json.dumps(selector))
    pictures = [window.call("Page.captureScreenshot", clip=clip)["data"]]
    window.run("window.was = {className: marked.className, ariaPressed: marked.ariaPressed}")
    window.run(HIDE_MARK.get(mark, f"marked.classList.remove('{mark}')"))
    pictures.append(window.call("Page.captureScreenshot", clip=clip)["data"])
    window.run("Object.assign(marked, was); document.adoptedStyleSheets = []")
    return window.run(COUNT_CHANGES % json.dumps(pictures)) >= 12


def in_round(number, card):
    return f".schedule tbody tr:nth-of-type({number}) [aria-label^='{card}']"


# These are on the page at the player's turn in round 3 of the first deal.
THIRD_ROUND = [
    (in_round(1, "Gold 2") + ".led", "led"),
    (in_round(1, "Gold 5") + ".won", "won"),
    (in_round(2, "Red 3") + ".led", "led"),
    (in_round(2, "Red 4") + ".won", "won"),
    (".schedule tbody tr:nth-of-type(3) .now", "now"),
    (".glass-table .now:has(.tint-red)", "now"),
    (".played .seat-2.best:has([aria-label^='Blue 5'])", "best"),
]

LOOK = "await press('Look back at round 3')"

DEALT, SCORED = dict(point="dealt"), dict(point="scored")
IN_ROUND_3 = dict(point="your turn", round=3)
IN_DEAL_2 = dict(point="your turn", round=1, deal=2)

# Each has a point of the sample, what to press, and the marks that are then on the page.
SCENES = [
    (IN_ROUND_3, "", THIRD_ROUND),
    (IN_ROUND_3, "", [(".player.active", "active"), (".changed", "changed"), (".hand", "your-turn")]),
    (IN_DEAL_2, "", [(".off-color", "off-color")]),
    (DEALT, "await press('2')", [(".numbers [aria-pressed=true]", "pressed")]),
    (DEALT, "await press('New afternoon')", [(".segmented [aria-pressed=true]", "pressed")]),
    (IN_ROUND_3, "await press('Bribe the cat')", [(".leader", "leader")]),
    (SCORED, "", [(".lit", "lit")]),
    (SCORED, LOOK, [(".chosen", "chosen"), (".barred", "barred"), (".winner", "winner")]),
]

# The first two only color a number that says the same, and the last hides the title on a phone.
NOT_MARKS = {"gain", "loss", "on-detour"}


def untested_marks():
    """Returns the classes that a view turns on and off, and that no scene has."""
    views = pathlib.Path(__file__).parent.parent.glob("site/src/**/*.stet")
    classes = {it for view in views for it in re.findall(r"\bclass\.([\w-]+)=", view.read_text())}
    return classes - NOT_MARKS - {mark for _, _, marks in SCENES for _, mark in marks}


with start_browser() as browser:
    window = Window(browser)
    sample = window.play_plainly()
    faults = [f"No scene has the mark .{mark}." for mark in untested_marks()]
    for theme in ("dark", "light"):
        force_colors(window, theme)
        for point, steps, marks in SCENES:
            window.open(sample.at(**point))
            window.run(f"{steps}; await sleep(0)")
            for selector, mark in marks:
                if not can_be_seen(window, selector, mark):
                    faults.append(f"In a {theme} theme, {selector} has no mark.")

finish(faults)
