# Reviews

## 8 January 2027, of commit 3042388

Two bugs were found, and both need a damaged save. None was found in ordinary play.

### What was tried

All of it was on the built page, in Chromium.

- 36 random afternoons with bribes and hints, at all three skills and four phone sizes, against a separate model of the rules. It checked your hand, the cards that may be played, the winners and the scores. It opened every round from the schedule, and repeated over 300 second tries. Everything agreed and fitted the window, no look or try changed the save, and no press took over a quarter of a second.
- Double clicks and taps on the cat's offer and in "How to play", a held Enter key, the arrow keys after a click on the background, and a phone on its side.
- Two tabs, and storage that's full, blocked or cleared, alone and with a damaged save or a look. Saves that are empty, of the wrong shape, deeply nested, or 300,000 moves long.
- Three slips, planted in a copy, that `stet prove` passed: a look's hands taken from the wrong round, "Back to the afternoon" starting a new afternoon, and a save that's written without its moves. None is in the program. They show where the proofs stop.

### Bugs

**1. One damaged letter in a save can lose the whole afternoon, with no notice.**

- Input: play seed 3 to the end of the afternoon. In the stored "afternoon", change `"moves"` to `"movfs"`, and reload.
- Right answer: a notice, and the text set aside as "afternoon.unread" at the next move. README.md says that "you're told whenever any of it is lost". It excepts damage that can't be told from a sound save, but this can be: the page never writes such a text, and all 137 moves are still in it.
- What it did: it opened at deal 1 with an empty score sheet, and no notice. The next move saved over the text, and there was no "afternoon.unread". The only copy was in "afternoon.replaced", which README.md doesn't mention.
- Likewise, `"moves":null` has no notice, and changing `"skill"` to `"skilm"` silently turns sharp rivals into attentive ones.

**2. The rivals stop playing if a tab finds a damaged save on their turn.**

- Input: with seed 3, predict 2 and lead the gold 2 in red ink. Before Odile plays, add a second copy of that move to the end of the stored moves. Do it from the same tab's console, so that the tab doesn't hear of the change.
- Right answer: the notice, and then Odile plays. README.md says that a tab that has fallen behind catches up, and the notice says that the game "goes on from the last good move". It does go on if the tab hears of the same damage.
- What it did: the notice appeared, but 20 seconds later the prompt still read "Gold was led. Odile is thinking…", and no card had been played. Pressing **Hurry** got it going, and nothing was lost.

### For the owner to decide

These may be deliberate, but each could hurt a player.

- **One move that can't be read costs the whole afternoon.** A rank of 9, or "gathfr" for "gather", gives a new game with a notice. A move that can be read but is refused keeps all the moves before it. Should an unreadable move do that too?
- **A second tab can end a game that the first still has.** Tab A is in deal 3 when the save turns unreadable, and keeps its game. Open tab B, which deals a new one, and predict there. Tab A drops its afternoon for B's, with no notice of its own.
- **Once "Your changes couldn't be saved" is dismissed, it doesn't come back** as further moves fail to save. Nothing on the page then says that a reload will lose them.
- **A finished round can't be pressed while its deal is being played,** though the ticket asks for any row that shows a finished round's cards. This is README.md's open question, and it still needs an answer.
- **"Show their cards" still pushes your hand off a short window that's wider than 544 pixels,** such as 640 by 640.
