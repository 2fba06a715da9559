import test_tabs { BrowserTab, open_blank_tab, open_tab, wait }
import ./driver {
  bribe, held, open_game, open_sample, play_rounds, predict, status, table_rows, wait_for_turn,
}
import ./samples { after_deals, sample_at }
import ./saves {
  damaged_save, not_saved, saved_game, saved_text, set_aside, store_game, store_text,
}

with test_tabs

test "a reload in the middle of a round carries on" {
  tab = open_sample()
  predict(tab, 2)
  tab.click("Gold 2, red ink")
  wait(1s)
  tab.reload()
  expect status(tab) == "Gold was led. Barnaby is thinking…"
  wait_for_turn(tab)
  expect held(tab).size == 4
}

test "two tabs that both move the rivals play one game" {
  first = open_sample()
  second = open_tab("/")
  predict(first, 2)
  play_rounds(second, 1)
  play_rounds(first, 1)
  expect status(second) == "You must follow blue. Barnaby’s 5 is winning."
  expect held(first) == held(second)
}

test "the game goes on when nothing can be saved" {
  tab = open_sample()
  tab.set_storage_full(true)
  predict(tab, 2)
  play_rounds(tab, 2)
  expect status(tab) == "You must follow blue. Barnaby’s 5 is winning."
}

test "a tab whose save has failed keeps its own game until a reload, and spares another tab's" {
  set_time_limit(2m)
  first = open_sample()
  predict(first, 2)
  first.set_storage_full(true)
  first.click("Gold 2, red ink")
  wait_for_turn(first)
  expect first.is_visible(not_saved)

  first.set_storage_full(false)
  second = open_tab("/")
  expect status(second) == "Your lead. Play any card."
  second.click("Blue 2, blue ink")
  wait_for_turn(second)
  seconds_game = saved_game(second)

  first.click("Gold 4, gold ink")
  wait_for_turn(first)
  expect status(first) == "You must follow blue. Barnaby’s 5 is winning."
  expect saved_game(first) == seconds_game
  first.reload()
  expect status(first) == "You have no blue in this light, so throw away any card."
  expect game_on(first) == game_on(second)
}

test "a first visitor can play when nothing can be saved" {
  tab = open_blank_tab()
  tab.set_storage_full(true)
  tab.visit("/")
  predict(tab, 2)
  play_rounds(tab, 2)
  expect held(tab).size == 3
}

test "a save that can't be read gives a new game" {
  tab = open_blank_tab()
  store_text(tab, "not a game")
  tab.visit("/")
  predict(tab, 0)
  play_rounds(tab, 1)
  expect held(tab).size == 4
}

test "a tab that missed a new game doesn't predict for a hand that it hasn't shown" {
  tab = open_sample()
  store_game(tab, Journal { seed: 2 }, is_heard: false)
  predict(tab, 2)
  expect status(tab) == "You will lead. All four inks are dealt, from 1 to 5."
  expect held(tab)[0] == "Red 2, red ink"
}

test "a tab that still shows a finished afternoon doesn't erase the next one" {
  tab = open_game(after_deals(3, 4))
  next = after_deals(5, 2)
  store_game(tab, next, is_heard: false)
  tab.click("Play another afternoon")
  expect saved_game(tab) == next
}

type WayToSave = predict | bribe | play | rival | next_deal | play_another | start_over

// Returns a game in which the page can save that way.
fn ready_for(way: WayToSave) -> Journal {
  match way {
    :predict | :bribe | :start_over => sample_at(:dealt)
    :play => sample_at(:your_turn(1))
    :rival => sample_at(:odiles_turn(1))
    :next_deal => after_deals(3, 1)
    :play_another => after_deals(3, 4)
  }
}

fn save_by(tab: BrowserTab, way: WayToSave) {
  match way {
    :predict => predict(tab, 2)
    :bribe => bribe(tab, "red")
    :play => tab.click("Gold 2, red ink")
    :rival => wait(1s)
    :next_deal => tab.click("Next deal")
    :play_another => tab.click("Play another afternoon")
    :start_over => {
      tab.click("New afternoon")
      tab.click("Deal the cards")
    }
  }
}

test "a tab only saves over the game that it shows, and otherwise catches up" {
  way = WayToSave.all[each(0..WayToSave.all.size)]
  is_stale = each(false, true)
  (shown, newer) = (ready_for(way), after_deals(3, 2))
  tab = open_game(shown)
  if is_stale { store_game(tab, newer, is_heard: false) }

  save_by(tab, way)
  expect saved_game(tab) != shown
  expect (saved_game(tab) == newer) == is_stale
  expect tab.is_visible("3:00 pm · Deal 2 of 4") == is_stale
}

test "a first visitor's hand is still there after a reload" {
  tab = open_tab("/")
  dealt = held(tab)
  tab.reload()
  expect held(tab) == dealt
}

// The game that this tab shows is also in another tab, and in this one after a reload.
fn expect_kept(tab: BrowserTab) {
  shown = game_on(tab)
  expect game_on(open_tab("/")) == shown
  tab.reload()
  expect game_on(tab) == shown
}

fn game_on(tab: BrowserTab) -> List<Text> {
  held(tab) + table_rows(tab, ".schedule") + table_rows(tab, ".scores") + [status(tab)]
}

test "whatever game a move leads to is the saved one" {
  way = WayToSave.all[each(0..WayToSave.all.size)]
  tab = open_game(ready_for(way))
  save_by(tab, way)
  expect_kept(tab)
}

test "whatever game the page deals by itself is the saved one, and has new cards" {
  tab = open_tab("/")
  for _ in 0..each(0, 1, 2) {
    was = held(tab)
    predict(tab, 2)
    store_text(tab, none)
    expect held(tab) != was
  }

  expect_kept(tab)
}

// A newer version of the page may have written it.
test "a save that can't be read is left alone until the player moves" {
  tab = open_sample()
  store_text(tab, "not a game")
  tab.reload()
  wait(1m)
  expect saved_text(tab) == "not a game"
}

test "a save that can't be read is set aside by a move, or by starting over" {
  tab = open_sample()
  store_text(tab, "not a game")
  save_by(tab, each(WayToSave.predict, WayToSave.start_over))
  expect set_aside(tab) == "not a game"
  expect_kept(tab)
}

test "every way to save sets a damaged text aside whole, and leaves a sound one" {
  set_time_limit(2m)
  way = WayToSave.all[each(0..WayToSave.all.size)]

  // The space would be lost if the text were read and written again.
  text = " {damaged_save(ready_for(way))}"
  tab = driver.open_save(text)
  save_by(tab, way)
  expect set_aside(tab) == text and tab.is_visible("Dismiss")
  tab.reload()
  expect not tab.is_visible("Dismiss")
}
