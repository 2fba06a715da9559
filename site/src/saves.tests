// What the page tests put in storage, and read back from it.
import json
import test_tabs { BrowserTab }
import ./journal { Journal }
import ./rules/afternoon { Move }
import ./samples { with_moves }

const save_key = "afternoon"

pub const partly_lost =
  "Part of your saved afternoon was damaged, so it goes on from the last good move."

pub const wholly_lost = "Your saved afternoon couldn't be read, so this is a new one."
pub const not_saved = "Your changes couldn't be saved on this device."

// The tab hears of this as another tab's save, unless it's to miss it as a frozen tab would.
pub fn store_text(tab: BrowserTab, text: Str?, is_heard: Bool = true) {
  tab.store(:local, save_key, text, is_heard: is_heard)
}

pub fn store_game(tab: BrowserTab, game: Journal, is_heard: Bool = true) {
  store_text(tab, json.encode(game), is_heard: is_heard)
}

pub fn saved_text(tab: BrowserTab) -> Text? { tab.stored(:local, save_key) }

pub fn saved_game(tab: BrowserTab) -> Journal {
  json.decode<Journal>(saved_text(tab) else panic("nothing has been saved"))
}

pub fn set_aside(tab: BrowserTab) -> Text? { tab.stored(:local, "{save_key}.unread") }

pub fn has_only_the_save(tab: BrowserTab) -> Bool { tab.stored_keys(:local) == [save_key] }

pub const never_allowed = Move.predict([])

// Returns a save that opens to `game`, since the rules refuse what comes after it. `wrong` takes
// the place of the next move. If the game went on to become `whole`, the rest of that follows.
pub fn damaged_save(
  game: Journal,
  wrong: List<Move> = [never_allowed],
  whole: Journal? = none,
) -> Text {
  var dropped = copy wrong
  if whole is some(it) { dropped.extend(it.moves[game.moves.size + 1..]) }
  var afternoon = game.replay()
  expect not afternoon.apply(dropped[0])
  json.encode(with_moves(game, dropped))
}
