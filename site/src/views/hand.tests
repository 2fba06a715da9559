import test_tabs { wait }
import ../driver { held, labels, open_game, open_sample, play_rounds, playable, predict, status }
import ../samples { sample_at }
import ../saves { saved_game }

with test_tabs

test "the cards change color when the next pane arrives" {
  tab = open_sample()
  expect held(tab) == [
    "Gold 2, red ink", "Green 4, gold ink", "Green 2, green ink", "Green 5, green ink",
    "Blue 2, blue ink",
  ]
  predict(tab, 2)
  play_rounds(tab, 1)
  expect held(tab)
    == ["Gold 4, gold ink", "Gold 2, green ink", "Gold 5, green ink", "Green 2, blue ink"]
}

test "each card foretells its colors, as far as the end of the deal" {
  tab = open_sample()
  expect labels(tab, ".hand li:nth-of-type(2) .emblem") == ["gold", "red", "green"]
  predict(tab, 2)
  play_rounds(tab, 2)
  expect labels(tab, ".hand li:nth-of-type(1) .emblem") == ["blue", "green"]
}

test "the page says whose turn it is, who won, and what may be played" {
  tab = open_sample()
  expect status(tab) == "You will lead. All four inks are dealt, from 1 to 5."
  expect playable(tab) == []
  predict(tab, 2)
  expect status(tab) == "Your lead. Play any card."
  tab.click("Gold 2, red ink")
  expect status(tab) == "Gold was led. Odile is thinking…" and playable(tab) == []
  wait(2500ms)
  expect status(tab) == "Wren wins with the gold 5."
  wait(2s)
  expect status(tab) == "Wren is choosing a lead…"
  wait(1m)
  expect status(tab) == "You have no red in this light, so throw away any card."
  expect playable(tab) == held(tab)
}

test "a card that doesn't follow stays in the hand, and the page says why" {
  tab = open_sample()
  predict(tab, 2)
  play_rounds(tab, 2)
  expect status(tab) == "You must follow blue. Barnaby’s 5 is winning."
  expect playable(tab) == ["Blue 2, blue ink"]
  tab.press_in("Gold 5, green ink", "enter")
  expect tab.is_visible("That card is gold in this light, and you must follow blue.")
  expect held(tab).size == 3
}

test "a refused card changes nothing, and it's still the player's turn" {
  game = sample_at(:your_turn(3))
  tab = open_game(game)
  tab.press_in("Gold 2, green ink", "enter")
  wait(1m)
  expect held(tab) == ["Gold 2, green ink", "Gold 5, green ink", "Blue 2, blue ink"]
  expect status(tab) == "You must follow blue. Barnaby’s 5 is winning."
  expect saved_game(tab) == game
}
