#!/usr/bin/env python3
"""Whatever a second window is busy with, and for however long, it never undoes what I do meanwhile.

The second window is held up in the middle of a script, by a request that isn't answered until I've
finished in the first. That stands for its rivals thinking, or for anything else that's slow.
"""

import threading
import time

from chromium import Site, Window, finish, start_browser

is_held, may_go_on = threading.Event(), threading.Event()


class HoldingSite(Site):
    def do_POST(self):
        is_held.set()
        may_go_on.wait(60)
        self.send_response(204)
        self.end_headers()


# The page's pauses only end when the test says so, and so neither window gets ahead of it.
CONTROLS = """
const hold = () => {
  const request = new XMLHttpRequest()
  request.open("POST", "/hold", false)
  request.send()
}
const pauses = new Map(), realTimeout = setTimeout, realClear = clearTimeout
window.setTimeout = (end, ms) => {
  if (!(ms > 500)) return realTimeout(end, ms)
  const id = realTimeout(() => pauses.get(id).isUp = true, ms)
  pauses.set(id, {end, isUp: false})
  return id
}
window.clearTimeout = id => { pauses.delete(id); realClear(id) }
const endPauses = () => { for (const pause of [...pauses.values()]) pause.end() }
"""

PAUSE_IS_UP = "await until(() => [...pauses.values()].every(it => it.isUp))"
HURRY = "await press('Hurry'); await until(() => !button('Hurry'))"
PLAY_LAST = "playable().at(-1).click(); await until(() => button('Hurry'))"
PREDICT_3 = "await press('3'); await press('Predict'); await until(() => !button('Predict'))"
BRIBE = "await press('Bribe the cat'); await sleep(0)"
ASK_TO_START = "await press('New afternoon'); await sleep(0)"
NEXT_DEAL = f"await press('Next deal'); {PREDICT_3}"
PLAY_ANOTHER = f"await press('Play another afternoon'); {PREDICT_3}"

NEW_AFTERNOON = f"{ASK_TO_START}; await press('Deal the cards'); await until(() => !button('Cancel'))"

# A window hears of one write at a time, so the save may have to wait behind others.
OTHER_WRITES = "for (let count = 0; count < 6; count++) { await press('Sound'); await sleep(0) }"

GAME = "await sleep(50); return [localStorage.afternoon, text('.clock, .prompt'), hand()]"

SAVED_MOVES = "return JSON.parse(localStorage.afternoon).moves"

TWO_CARDS = "button('Gold 2, red ink').click(); button('Blue 2, blue ink').click()"

MOVES_CARDS_AND_NOTICES = """
return [JSON.parse(localStorage.afternoon).moves, hand().length, text(".notice, .refusal")]
"""


def ways_to_save(sample):
    """Each has the moves so far, how the second window gets ready, what it's held up in, and a way
    for me to play on in the first."""
    dealt, scored, finished = sample.at("dealt"), sample.at("scored"), sample.at("scored", deal=4)
    my_lead, odiles_turn = sample.at("your turn", round=1), sample.at("Odile's turn", round=1)
    gathering, wrens_lead = sample.at("gathering", round=1), sample.at("Wren's turn", round=1, deal=4)
    return {
        "a rival's lead": (wrens_lead, PAUSE_IS_UP, "endPauses()", f"{HURRY}; {PLAY_LAST}"),
        "a rival's card": (odiles_turn, PAUSE_IS_UP, "endPauses()", f"{HURRY}; {PLAY_LAST}"),
        "gathering a round": (gathering, PAUSE_IS_UP, "endPauses()", f"{HURRY}; {PLAY_LAST}"),
        "Hurry": (odiles_turn, "", "button('Hurry').click()", f"{HURRY}; {PLAY_LAST}"),
        "the predictions": (dealt, "await press('2')", "button('Predict').click()", PREDICT_3),
        "a card": (my_lead, "", "playable()[0].click()", PLAY_LAST),
        "a bribe": (my_lead, BRIBE, "all('.panes button')[0].click()", PLAY_LAST),
        "the next deal": (scored, "", "button('Next deal').click()", NEXT_DEAL),
        "a new afternoon": (my_lead, ASK_TO_START, "button('Deal the cards').click()", PLAY_LAST),
        "another afternoon": (finished, "", "button('Play another afternoon').click()", PLAY_ANOTHER),
    }


def settles_on(expected, window, script):
    """Gives a late save the time to do its harm, and a slow machine the time to catch up."""
    for _ in range(10):
        time.sleep(0.3)
        if window.run(script) == expected:
            return True
    return False


with start_browser(HoldingSite) as browser:
    first, second = Window(browser), Window(browser)
    sample = first.play_plainly()
    for window in (first, second):
        window.call("Page.addScriptToEvaluateOnNewDocument", source=CONTROLS)

    faults = []
    for name, (moves, get_ready, save, play_on) in ways_to_save(sample).items():
        for mine, steps in [("move", play_on), ("new afternoon", f"{OTHER_WRITES}; {NEW_AFTERNOON}")]:
            second.leave()
            first.open(moves)
            second.open()
            before = first.run(GAME)
            second.run(get_ready)
            is_held.clear()
            may_go_on.clear()
            busy = browser.send("Runtime.evaluate", second.session, expression=f"hold(); {save}")
            assert is_held.wait(30)
            first.run(steps)
            accepted = first.run(GAME)
            assert accepted[0] != before[0]
            time.sleep(0.2)
            may_go_on.set()
            assert "exceptionDetails" not in browser.answer(busy)
            if not settles_on(accepted, second, GAME) or first.run(GAME) != accepted:
                faults.append(f"A window that was busy with {name} undid my {mine}.")

    # What I press in the busy window itself comes just as the rival's card is about to be saved.
    second.leave()
    odiles_lead = sample.at("Odile's turn", round=1, deal=2)
    for name, get_ready, expected in [
        ("Hurry", "", sample.at("your turn", round=1, deal=2)),
        ("Look back at deal 1", "", odiles_lead),
        ("Deal the cards", ASK_TO_START, []),
    ]:
        first.open(odiles_lead)
        first.run(f"{get_ready}; {PAUSE_IS_UP}; endPauses(); await press('{name}')")
        if not settles_on(expected, first, SAVED_MOVES):
            faults.append(f"A rival's card got ahead of a press on {name}.")

    # Both clicks come in one turn of the browser, so the first can't have been saved.
    first.open(sample.at("your turn", round=1))
    first.run(TWO_CARDS)
    gold_2_is_led = sample.at("Odile's turn", round=1)
    if not settles_on([gold_2_is_led, 4, ""], first, MOVES_CARDS_AND_NOTICES):
        faults.append("Two cards were pressed at once, and it wasn't just the first that was played.")

finish(faults)
