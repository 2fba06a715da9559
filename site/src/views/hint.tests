import test_tabs { css }
import ../driver { open_game, open_sample, play_rounds, predict, wait_for_turn }
import ../journal { Journal }

with test_tabs

test "a hint names a card as the hand shows it, and goes when a card is played" {
  tab = open_sample()
  predict(tab, 2)
  play_rounds(tab, 2)
  tab.click("Hint")
  expect tab.texts(css(".hint")) == ["Try the blue 2 in blue ink."]
  tab.click("Blue 2, blue ink")
  expect tab.texts(css(".hint")) == []
  wait_for_turn(tab)
  expect tab.texts(css(".hint")) == ["Hint"]
}

test "a hint for the prediction goes when the cat changes the schedule" {
  tab = open_sample()
  tab.click("Hint")
  expect tab.has_text(css(".hint"), "Try predicting")
  tab.click("Bribe the cat")
  tab.click(css(".panes > .tint-red"))
  expect tab.texts(css(".hint")) == ["Hint"]
}

test "a hint tells a card's color from its ink" {
  // In this deal, the player's last card is the green 5, under amber.
  tab = open_game(Journal { seed: 6 })
  predict(tab, 2)
  play_rounds(tab, 4)
  tab.click("Hint")
  expect tab.texts(css(".hint")) == ["Try the gold 5 in green ink."]
}

test "a hint for the prediction gives the number that was advised" {
  expect Journal { seed: 3 }.advice() == :predict(1)
  tab = open_sample()
  tab.click("Hint")
  expect tab.texts(css(".hint")) == ["Try predicting 1."]
}
