// What the page tests put in storage, and read back from it.
import json
import test_tabs { BrowserTab, open_tab, wait }
import ./driver { bribe, held, predict, status, table_rows }
import ./journal { Journal }
import ./rules/afternoon { Move }
import ./samples { after_deals, sample_at, with_moves }

const save_key = "afternoon"

pub const partly_lost =
  "Part of your saved afternoon was damaged, so it goes on from the last good move."

pub const wholly_lost = "Your saved afternoon couldn't be read, so this is a new one."
pub const not_saved = "Your changes couldn't be saved on this device."

// The tab hears of this as another tab's save, unless it's to miss it as a frozen tab would.
pub fn store_text(tab: BrowserTab, text: Str?, is_heard: Bool = true) {
  tab.store(:local, save_key, text, is_heard: is_heard)
}

pub fn store_game(tab: BrowserTab, game: Journal, is_heard: Bool = true) {
  store_text(tab, json.encode(game), is_heard: is_heard)
}

pub fn saved_text(tab: BrowserTab) -> Text? { tab.stored(:local, save_key) }

pub fn saved_game(tab: BrowserTab) -> Journal {
  json.decode<Journal>(saved_text(tab) else panic("nothing has been saved"))
}

pub fn set_aside(tab: BrowserTab) -> Text? { tab.stored(:local, "{save_key}.unread") }

pub fn has_only_the_save(tab: BrowserTab) -> Bool { tab.stored_keys(:local) == [save_key] }

pub const never_allowed = Move.predict([])

// Returns a save that opens to `game`, since the rules refuse what comes after it. `wrong` takes
// the place of the next move. If the game went on to become `whole`, the rest of that follows.
pub fn damaged_save(
  game: Journal,
  wrong: List<Move> = [never_allowed],
  whole: Journal? = none,
) -> Text {
  var dropped = copy wrong
  if whole is some(it) { dropped.extend(it.moves[game.moves.size + 1..]) }
  var afternoon = game.replay()
  expect not afternoon.apply(dropped[0])
  json.encode(with_moves(game, dropped))
}

pub type WayToSave = predict | bribe | play | rival | next_deal | play_another | start_over

// Returns a game in which the page can save that way.
pub fn ready_for(way: WayToSave) -> Journal {
  match way {
    :predict | :bribe | :start_over => sample_at(:dealt)
    :play => sample_at(:your_turn(1))
    :rival => sample_at(:odiles_turn(1))
    :next_deal => after_deals(3, 1)
    :play_another => after_deals(3, 4)
  }
}

pub fn save_by(tab: BrowserTab, way: WayToSave) {
  match way {
    :predict => predict(tab, 2)
    :bribe => bribe(tab, "red")
    :play => tab.click("Gold 2, red ink")
    :rival => wait(1s)
    :next_deal => tab.click("Next deal")
    :play_another => tab.click("Play another afternoon")
    :start_over => {
      tab.click("New afternoon")
      tab.click("Deal the cards")
    }
  }
}

// The game that this tab shows is also in another tab, and in this one after a reload.
pub fn expect_kept(tab: BrowserTab) {
  shown = game_on(tab)
  expect game_on(open_tab("/")) == shown
  tab.reload()
  expect game_on(tab) == shown
}

pub fn game_on(tab: BrowserTab) -> List<Text> {
  held(tab) + table_rows(tab, ".schedule") + table_rows(tab, ".scores") + [status(tab)]
}
