# Reviews

## 8 January 2027, of commit 3042388

Two bugs were found, and both need a damaged save. None was found in ordinary play.

### What was tried

All of it was on the built page, in Chromium.

- 36 random afternoons with bribes and hints, at all three skills and four phone sizes, against a separate model of the rules. It checked your hand, the cards that may be played, the winners and the scores. It opened every round from the schedule, and repeated over 300 second tries. Everything agreed and fitted the window, no look or try changed the save, and no press took over a quarter of a second.
- Double clicks and taps on the cat's offer and in "How to play", a held Enter key, the arrow keys after a click on the background, and a phone on its side.
- Two tabs, and storage that's full, blocked or cleared, alone and with a damaged save or a look. Saves that are empty, of the wrong shape, deeply nested, or 300,000 moves long.
- Three slips, planted in a copy, that `stet prove` passed: a look's hands taken from the wrong round, "Back to the afternoon" starting a new afternoon, and a save that's written without its moves. None is in the program. They show where the proofs stop.

### Bugs

**1. One damaged letter in a save can lose the whole afternoon, with no notice.**

- Input: play seed 3 to the end of the afternoon. In the stored "afternoon", change `"moves"` to `"movfs"`, and reload.
- Right answer: a notice, and the text set aside as "afternoon.unread" at the next move. README.md says that "you're told whenever any of it is lost". It excepts damage that can't be told from a sound save, but this can be: the page never writes such a text, and all 137 moves are still in it.
- What it did: it opened at deal 1 with an empty score sheet, and no notice. The next move saved over the text, and there was no "afternoon.unread". The only copy was in "afternoon.replaced", which README.md doesn't mention.
- Likewise, `"moves":null` has no notice, and changing `"skill"` to `"skilm"` silently turns sharp rivals into attentive ones.

**2. The rivals stop playing if a tab finds a damaged save on their turn.**

- Input: with seed 3, predict 2 and lead the gold 2 in red ink. Before Odile plays, add a second copy of that move to the end of the stored moves. Do it from the same tab's console, so that the tab doesn't hear of the change.
- Right answer: the notice, and then Odile plays. README.md says that a tab that has fallen behind catches up, and the notice says that the game "goes on from the last good move". It does go on if the tab hears of the same damage.
- What it did: the notice appeared, but 20 seconds later the prompt still read "Gold was led. Odile is thinking…", and no card had been played. Pressing **Hurry** got it going, and nothing was lost.

### For the owner to decide

These may be deliberate, but each could hurt a player.

- **One move that can't be read costs the whole afternoon.** A rank of 9, or "gathfr" for "gather", gives a new game with a notice. A move that can be read but is refused keeps all the moves before it. Should an unreadable move do that too?
- **A second tab can end a game that the first still has.** Tab A is in deal 3 when the save turns unreadable, and keeps its game. Open tab B, which deals a new one, and predict there. Tab A drops its afternoon for B's, with no notice of its own.
- **Once "Your changes couldn't be saved" is dismissed, it doesn't come back** as further moves fail to save. Nothing on the page then says that a reload will lose them.
- **A finished round can't be pressed while its deal is being played,** though the ticket asks for any row that shows a finished round's cards. This is README.md's open question, and it still needs an answer.
- **"Show their cards" still pushes your hand off a short window that's wider than 544 pixels,** such as 640 by 640.

## 8 January 2027, a second review, of commit b1071fb

Two more bugs were found. One needs a second tab and unlucky timing, and the other needs high contrast. The code hasn't changed since the review above, so its bugs and questions still stand.

### What was tried

This looked where the first review didn't. All but the last were on the released site, in Chromium.

- A second tab that's frozen, busy, stopped at an alert or brought back by the Back button, with a rival's move due. Each caught up. Three tabs at once through three afternoons, and presses timed to meet another tab's save, which found bug 1.
- Nine crowded screens in 126 windows, from 360 by 640 to 2560 by 1440, with touch on the narrower ones. No button that could be pressed was covered, and the cat's offer always fitted.
- Double clicks and taps on rounds and on the scores' "Look back", where the page shifts under the second press. The right round or deal always opened.
- High contrast, and the browser's font set to 20 and 24 pixels.
- A deal's cards played by keyboard, and the arrow keys in a dialog or the schedule during a look.
- When the chimes start, a damaged sound setting, and memory over 450 looks and tries.
- The rivals' guesses at the other hands, at all 832,000 turns of 8,000 random afternoons with bribes. None panicked, hung or ruled out the true hands. The worst took 268 attempts to make four guesses.

Still not tried: other browsers, a real screen reader, and listening to the sound.

### Bugs

**1. A second tab can undo your new afternoon, or take back your card, with no notice.**

- Input: play seed 3 plainly up to deal 4's prediction, and set the save's skill to "sharp". Open the game in two windows. In the first, predict 2 and open **New afternoon**. Press **Deal the cards** just as Wren leads, about 1.4 seconds after the prediction.
- Right answer: both windows show the new afternoon. README.md says that a tab that has fallen behind catches up and drops its move, and that "another tab's newer save is spared".
- What it did: the dialog closed and the new afternoon was saved. Then the second window saved the old one over it, and the first went back to deal 4.
- How often: in 1 of 24 presses aimed at that moment. With the second window's processor slowed four times in DevTools, it was 6 of 16, over a span of about a tenth of a second.
- A card can be lost too. With the second window slowed six times, play your first card 75 to 120 ms after Wren's lead. In all four such runs it was saved, and then came back to your hand. A card played after 250 ms was never lost.

**2. In high contrast, the schedule doesn't show who led or won a round.**

- Input: turn on forced colors, as Windows' contrast themes do, or emulate `forced-colors: active` in DevTools. Finish any round, and read its row in the schedule.
- Right answer: "a past round's led card has an arrow, and its winning card has a ring", as README.md and "How to play" both say.
- What it did: the four cards had no arrow and no ring. The marks on the current round, on your light in the table of inks, and on the card that's winning on the table were gone too.

### For the owner to decide

- **A larger font cuts off the scores on a phone.** At 360 by 640 with a font of 20 pixels, "+15 2/2" reads "+15 …". At 24 pixels every deal's score is cut short, and **Try again from here** runs off the side of the window.
- **The afternoon's winner isn't announced to a screen reader.** The only live text is like "You predicted 2 and won 5.", and the focus stays in your empty hand. The panels that end a deal or a try do take the focus.
- **On a phone, "Show their cards" hides the prediction that a try is waiting for.** At 360 by 640, try deal 4 from "Before predictions" and turn it on. The panel is below the window, and the prompt only says "Wren will lead. All four inks are dealt, from 1 to 8."
- **"Show their cards" also pushes your hand down on ordinary laptops,** which widens the first review's last point. In deal 4 your cards end 96 pixels below a window of 1280 by 720, and 118 below one of 1024 by 768.
