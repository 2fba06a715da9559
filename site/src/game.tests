import json
import test_tabs { open_blank_tab, open_tab, wait }
import ./driver {
  after_deals, held, open_game, open_sample, play_rounds, saved_game, status, wait_for_turn,
}

with test_tabs

test "a reload in the middle of a round carries on" {
  tab = open_sample()
  driver.predict(tab, 2)
  tab.click("Gold 2, red ink")
  wait(1s)
  tab.reload()
  expect status(tab) == "Gold was led. Barnaby is thinking…"
  wait_for_turn(tab)
  expect held(tab).size == 4
}

test "two tabs that both move the rivals play one game" {
  first = open_sample()
  second = open_tab("/")
  driver.predict(first, 2)
  play_rounds(second, 1)
  play_rounds(first, 1)
  expect status(second) == "You must follow blue. Barnaby’s 5 is winning."
  expect held(first) == held(second)
}

test "the game goes on when nothing can be saved" {
  tab = open_sample()
  tab.set_storage_full(true)
  driver.predict(tab, 2)
  play_rounds(tab, 2)
  expect status(tab) == "You must follow blue. Barnaby’s 5 is winning."
}

test "a save that can't be read gives a new game" {
  tab = open_blank_tab()
  tab.store(:local, "afternoon", "not a game")
  tab.visit("/")
  driver.predict(tab, 0)
  play_rounds(tab, 1)
  expect held(tab).size == 4
}

test "a tab that missed a new game doesn't predict for a hand that it hasn't shown" {
  tab = open_sample()
  tab.store(:local, "afternoon", `{"seed":2}`, is_heard: false)
  driver.predict(tab, 2)
  expect status(tab) == "You will lead. All four inks are dealt, from 1 to 5."
  expect held(tab)[0] == "Red 2, red ink"
}

test "a tab that still shows a finished afternoon doesn't erase the next one" {
  tab = open_game(after_deals(3, 4))
  next = after_deals(5, 2)
  tab.store(:local, "afternoon", json.encode(next), is_heard: false)
  tab.click("Play another afternoon")
  expect saved_game(tab) == next
}
