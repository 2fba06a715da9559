#!/usr/bin/env python3
"""Aims presses at the moment when a second, slowed window is working out Wren's lead.

It takes a few minutes: stet build && SITE=site/tmp/site slow/aimed_presses.py
"""

import pathlib
import sys
import time

sys.path.append(str(pathlib.Path(__file__).parent.parent / "test"))
from chromium import Window, finish, start_browser

DEAL_AFTER = """
await press("2")
await press("Predict")
const due = performance.now() + %d
await press("New afternoon")
await sleep(due - performance.now())
await press("Deal the cards")
await sleep(200)
return !button("Deal the cards")
"""

PLAY_AFTER = """
await press("2")
await press("Predict")
await until(() => playable().length)
await sleep(%d)
const card = playable()[0], others = hand().filter(it => it != card.ariaLabel)
card.click()
return others
"""

SHOWN = "return [text('.clock'), hand()]"

with start_browser() as browser:
    first, second = Window(browser), Window(browser)
    last_deal = first.play_plainly().at("dealt", deal=4)

    def begin(slowed):
        second.call("Emulation.setCPUThrottlingRate", rate=1)
        second.leave()
        first.open(last_deal, skill="sharp")
        second.open()
        second.call("Emulation.setCPUThrottlingRate", rate=slowed)

    faults, dealt = [], 0
    for delay in range(1395, 1511, 5):
        begin(slowed=4)
        if not first.run(DEAL_AFTER % delay):
            continue
        dealt += 1
        time.sleep(2)
        shown = [first.run(SHOWN), second.run(SHOWN)]
        first.open()
        shown.append(first.run(SHOWN))
        if shown != [["1:00 pm · Deal 1 of 4", shown[0][1]]] * 3:
            faults.append(f"The afternoon dealt after {delay} ms became {[it[0] for it in shown]}.")
    if dealt == 0:
        faults.append("No new afternoon was dealt.")

    for delay in range(75, 121, 5):
        begin(slowed=6)
        others = first.run(PLAY_AFTER % delay)
        time.sleep(2)
        if len(others) != 7 or any(it.run("return hand()") != others for it in (first, second)):
            faults.append(f"The card played after {delay} ms came back.")

    print(f"{dealt} of 24 presses dealt a new afternoon.")

finish(faults)
