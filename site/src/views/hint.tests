import test_tabs { css }
import ../driver { open_sample, play_rounds, predict, wait_for_turn }

with test_tabs

test "a hint names a card as the hand shows it, and goes when a card is played" {
  tab = open_sample()
  predict(tab, 2)
  play_rounds(tab, 2)
  tab.click("Hint")
  expect tab.texts(css(".hint")) == ["Try the blue 2 in blue ink."]
  tab.click("Blue 2, blue ink")
  expect tab.texts(css(".hint")) == []
  wait_for_turn(tab)
  expect tab.texts(css(".hint")) == ["Hint"]
}

test "a hint for the prediction goes when the cat changes the schedule" {
  tab = open_sample()
  tab.click("Hint")
  expect tab.has_text(css(".hint"), "Try predicting")
  tab.click("Bribe the cat")
  tab.click(css(".panes > .tint-red"))
  expect tab.texts(css(".hint")) == ["Hint"]
}
