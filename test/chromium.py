"""Drives the built page in Chromium, for what a page test can't do: windows that run side by side
in real time, a slowed processor, and forced colors."""

import contextlib
import functools
import http.server
import json
import os
import shutil
import subprocess
import sys
import tempfile
import threading

# These can be used in any script that a window runs.
PAGE_HELPERS = """
const all = selector => [...document.querySelectorAll(selector)]
const text = selector => all(selector).map(it => it.textContent.trim()).join("|")
const button = name => all("button").find(it => (it.ariaLabel ?? it.textContent.trim()) == name)
const hand = () => all(".hand li button").map(it => it.ariaLabel)
const playable = () => all(".hand li button[aria-disabled=false]")
const sleep = ms => new Promise(done => setTimeout(done, ms))
const until = async condition => {
  for (const end = Date.now() + 30000; !condition(); await sleep(2)) {
    if (Date.now() > end) throw Error(`never true: ${condition}`)
  }
}
const press = async name => {
  await until(() => button(name) && !button(name).disabled)
  button(name).click()
}
"""

PLAY_PLAINLY = """
while (!button("Play another afternoon")) {
  const was = localStorage.afternoon
  if (button("Predict")) {
    await press("2")
    await press("Predict")
  } else {
    (button("Hurry") ?? button("Next deal") ?? playable()[0]).click()
  }
  await until(() => localStorage.afternoon != was)
  await sleep(0)
}
return JSON.parse(localStorage.afternoon).moves
"""

# A window that's still leaving the game would deal a new afternoon if it saw the save go.
CLEAR_OTHER_KEYS = """
for (const key of Object.keys(localStorage)) if (key != "afternoon") localStorage.removeItem(key)
"""


class Site(http.server.SimpleHTTPRequestHandler):
    def log_message(self, *_):
        pass


class Browser:
    def __init__(self, commands, replies, url):
        self.commands, self.replies, self.url = commands, replies, url
        self.sent, self.unread, self.answers = 0, b"", {}

    def send(self, method, session=None, **params):
        self.sent += 1
        message = {"id": self.sent, "method": method, "params": params}
        if session:
            message["sessionId"] = session
        self.commands.write(json.dumps(message).encode() + b"\0")
        self.commands.flush()
        return self.sent

    def answer(self, number):
        while number not in self.answers:
            received = self.replies.read1()
            assert received, "Chromium has ended"
            *messages, self.unread = (self.unread + received).split(b"\0")
            self.answers.update((it.get("id"), it) for it in map(json.loads, messages))
        answer = self.answers.pop(number)
        assert "result" in answer, answer
        return answer["result"]

    def call(self, method, session=None, **params):
        return self.answer(self.send(method, session, **params))


class Sample:
    """A whole afternoon, with names for its points. Rounds and deals count from 1."""

    TURNS = ["your turn", "Odile's turn", "Barnaby's turn", "Wren's turn"]

    def __init__(self, moves):
        self.points, deal, round = {}, 1, 1
        for count, move in enumerate(moves + ["next_deal"]):
            made = moves[:count]
            if move == "next_deal":
                self.points["scored", None, deal] = made
                deal, round = deal + 1, 1
            elif move == "gather":
                self.points["gathering", round, deal] = made
                round += 1
            elif "predict" in move:
                self.points["dealt", None, deal] = made
            else:
                self.points[self.TURNS[move["play"][0]], round, deal] = made

    def at(self, point, round=None, deal=1):
        """Returns the moves up to "dealt" or "scored", or to a round's turn or its "gathering"."""
        return self.points[point, round, deal]


class Window:
    def __init__(self, browser):
        self.browser = browser
        target = browser.call("Target.createTarget", url="about:blank", newWindow=True)
        self.session = browser.call("Target.attachToTarget", flatten=True, **target)["sessionId"]
        self.call("Page.enable")
        self.call("Page.addScriptToEvaluateOnNewDocument", source=PAGE_HELPERS)
        self.call(
            "Emulation.setDeviceMetricsOverride",
            width=1280, height=800, deviceScaleFactor=1, mobile=False,
        )

    def call(self, method, **params):
        return self.browser.call(method, self.session, **params)

    def run(self, script):
        """Runs the body of an async function in the page, and returns its value."""
        expression = f"(async () => {{ {script} }})()"
        answer = self.call(
            "Runtime.evaluate", expression=expression, awaitPromise=True, returnByValue=True
        )
        assert "exceptionDetails" not in answer, (script, answer["exceptionDetails"])
        return answer["result"].get("value")

    def leave(self):
        """Goes to a page of the site that doesn't run the game."""
        self.call("Page.navigate", url=self.browser.url + "/licenses.txt")

    def open(self, moves=None, skill="attentive"):
        """Opens the saved game, after making it seed 3 with these moves if any are given."""
        if moves is not None:
            self.leave()
            save = json.dumps({"seed": 3, "skill": skill, "moves": moves})
            self.run(f"{CLEAR_OTHER_KEYS}; localStorage.afternoon = {json.dumps(save)}")
        self.call("Page.navigate", url=self.browser.url)
        self.run("await until(() => text('.clock'))")

    def play_plainly(self):
        """Plays seed 3 to its end. The player predicts 2, and plays their first card."""
        self.open([])
        return Sample(self.run(PLAY_PLAINLY))


@contextlib.contextmanager
def start_browser(site=Site):
    """Serves the site that SITE names, and starts a Chromium with an empty profile."""
    program = os.environ.get("CHROME_PATH") or shutil.which("chromium")
    if not program:
        sys.exit("This needs Chromium, on PATH or in CHROME_PATH.")
    handler = functools.partial(site, directory=os.environ["SITE"])
    server = http.server.ThreadingHTTPServer(("127.0.0.1", 0), handler)
    threading.Thread(target=server.serve_forever, daemon=True).start()
    with tempfile.TemporaryDirectory(ignore_cleanup_errors=True) as profile:
        # Chromium takes commands on descriptor 3 and answers on 4. It only visits the site, and
        # its sandbox won't start as root.
        flags = ["--headless", "--no-sandbox", "--remote-debugging-pipe", "--disable-gpu"]
        process = subprocess.Popen(
            ["sh", "-c", 'exec "$@" 3<&0 4>&1 </dev/null >/dev/null 2>&1', "sh", program]
            + flags + [f"--user-data-dir={profile}"],
            stdin=subprocess.PIPE, stdout=subprocess.PIPE,
        )
        try:
            yield Browser(process.stdin, process.stdout, f"http://127.0.0.1:{server.server_port}")
        finally:
            process.terminate()
            process.wait()


def finish(faults):
    for fault in faults:
        print(fault)
    sys.exit(1 if faults else 0)
