import test_tabs { css, wait }
import ../driver { held, labels, open_sample, predict }

with test_tabs

test "the rules show one card in three lights" {
  tab = open_sample()
  tab.click("How to play")
  expect labels(tab, ".example figure", inner: "svg")
    == ["Red 5, gold ink", "Gold 5, gold ink", "Green 5, gold ink"]
  tab.click("Back to the table")
  expect not tab.is_visible("Back to the table")
}

test "the rules give the scores and the price of a bribe" {
  tab = open_sample()
  tab.click("How to play")
  expect tab.has_text(
    css(".help"),
    "you gain 5 points, and 5 more for each win. Otherwise you lose 2 for",
  )
  expect tab.has_text(css(".help"), "once a deal, for 3 points")
}

test "the rules say that shade can change what may be played" {
  tab = open_sample()
  tab.click("How to play")
  expect tab.has_text(css(".help"), "shade can change which cards may be played")
}

test "the rules explain both marks in the schedule" {
  tab = open_sample()
  tab.click("How to play")
  expect tab.has_text(css(".help"), "An arrow points at the card that was led")
  expect tab.has_text(css(".help"), "a ring is around the one that won")
}

test "the rules explain the controls that aren't moves" {
  tab = open_sample()
  tab.click("How to play")
  for phrase in [
    "Hurry skips the pauses",
    "Look back at any scored deal",
    "Press a round in the schedule",
    "Try again from here",
    "Show their cards",
    "Back to the afternoon",
  ] {
    expect tab.has_text(css(".help"), phrase)
  }
}

test "starting over warns of a game in progress, and can be canceled" {
  tab = open_sample()
  tab.click("New afternoon")
  expect not tab.is_visible("This ends the afternoon that you’re playing.")
  tab.click("Cancel")
  predict(tab, 2)
  tab.click("New afternoon")
  expect tab.is_visible("This ends the afternoon that you’re playing.")
  tab.press("escape")
  expect tab.is_visible("Your lead. Play any card.")
}

test "starting over on a rival's turn leaves nothing of the old game, and keeps the new skill" {
  tab = open_sample()
  predict(tab, 2)
  tab.click("Gold 2, red ink")
  tab.click("New afternoon")
  tab.click("Sharp")
  tab.click("Deal the cards")
  wait(1m)
  expect held(tab).size == 5 and tab.count(css(".played li")) == 0
  tab.reload()
  tab.click("New afternoon")
  expect tab.attribute("Sharp", "aria-pressed") == "true"
}

test "a number that was chosen for one hand isn't kept for the next" {
  tab = open_sample()
  tab.click("4")
  tab.click("New afternoon")
  tab.click("Deal the cards")
  expect tab.is_disabled("Predict")
}
