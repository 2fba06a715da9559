import test_tabs { open_blank_tab, open_tab, wait }
import ./driver { held, open_game, open_sample, play_rounds, predict, status, wait_for_turn }
import ./samples { after_deals }
import ./saves {
  WayToSave, expect_kept, game_on, not_saved, ready_for, save_by, saved_game, store_game,
  store_text,
}

with test_tabs

test "a reload in the middle of a round carries on" {
  tab = open_sample()
  predict(tab, 2)
  tab.click("Gold 2, red ink")
  wait(1s)
  tab.reload()
  expect status(tab) == "Gold was led. Barnaby is thinking…"
  wait_for_turn(tab)
  expect held(tab).size == 4
}

test "two tabs that both move the rivals play one game" {
  first = open_sample()
  second = open_tab("/")
  predict(first, 2)
  play_rounds(second, 1)
  play_rounds(first, 1)
  expect status(second) == "You must follow blue. Barnaby’s 5 is winning."
  expect held(first) == held(second)
}

test "the game goes on when nothing can be saved" {
  tab = open_sample()
  tab.set_storage_full(true)
  predict(tab, 2)
  play_rounds(tab, 2)
  expect status(tab) == "You must follow blue. Barnaby’s 5 is winning."
}

test "a tab whose save has failed keeps its own game until a reload, and spares another tab's" {
  set_time_limit(2m)
  first = open_sample()
  predict(first, 2)
  first.set_storage_full(true)
  first.click("Gold 2, red ink")
  wait_for_turn(first)
  expect first.is_visible(not_saved)

  first.set_storage_full(false)
  second = open_tab("/")
  expect status(second) == "Your lead. Play any card."
  second.click("Blue 2, blue ink")
  wait_for_turn(second)
  seconds_game = saved_game(second)

  first.click("Gold 4, gold ink")
  wait_for_turn(first)
  expect status(first) == "You must follow blue. Barnaby’s 5 is winning."
  expect saved_game(first) == seconds_game
  first.reload()
  expect status(first) == "You have no blue in this light, so throw away any card."
  expect game_on(first) == game_on(second)
}

test "a first visitor can play when nothing can be saved" {
  tab = open_blank_tab()
  tab.set_storage_full(true)
  tab.visit("/")
  predict(tab, 2)
  play_rounds(tab, 2)
  expect held(tab).size == 3
}

test "a tab that missed a new game doesn't predict for a hand that it hasn't shown" {
  tab = open_sample()
  store_game(tab, Journal { seed: 2 }, is_heard: false)
  predict(tab, 2)
  expect status(tab) == "You will lead. All four inks are dealt, from 1 to 5."
  expect held(tab)[0] == "Red 2, red ink"
}

test "a tab that still shows a finished afternoon doesn't erase the next one" {
  tab = open_game(after_deals(3, 4))
  next = after_deals(5, 2)
  store_game(tab, next, is_heard: false)
  tab.click("Play another afternoon")
  expect saved_game(tab) == next
}

test "a tab only saves over the game that it shows, and otherwise catches up" {
  way = WayToSave.all[each(0..WayToSave.all.size)]
  is_stale = each(false, true)
  (shown, newer) = (ready_for(way), after_deals(3, 2))
  tab = open_game(shown)
  if is_stale { store_game(tab, newer, is_heard: false) }

  save_by(tab, way)
  expect saved_game(tab) != shown
  expect (saved_game(tab) == newer) == is_stale
  expect tab.is_visible("3:00 pm · Deal 2 of 4") == is_stale
}

test "a first visitor's hand is still there after a reload" {
  tab = open_tab("/")
  dealt = held(tab)
  tab.reload()
  expect held(tab) == dealt
}

test "whatever game a move leads to is the saved one" {
  way = WayToSave.all[each(0..WayToSave.all.size)]
  tab = open_game(ready_for(way))
  save_by(tab, way)
  expect_kept(tab)
}

test "whatever game the page deals by itself is the saved one, and has new cards" {
  tab = open_tab("/")
  for _ in 0..each(0, 1, 2) {
    was = held(tab)
    predict(tab, 2)
    store_text(tab, none)
    expect held(tab) != was
  }

  expect_kept(tab)
}
