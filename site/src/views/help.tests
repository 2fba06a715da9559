import test_tabs { css }
import ../driver { labels, open_sample }

with test_tabs

test "the rules show one card in three lights" {
  tab = open_sample()
  tab.click("How to play")
  expect labels(tab, ".example figure", inner: "svg")
    == ["Red 5, gold ink", "Gold 5, gold ink", "Green 5, gold ink"]
  tab.click("Back to the table")
  expect not tab.is_visible("Back to the table")
}

test "the rules give the scores and the price of a bribe" {
  tab = open_sample()
  tab.click("How to play")
  expect tab.has_text(
    css(".help"),
    "you gain 5 points, and 5 more for each win. Otherwise you lose 2 for",
  )
  expect tab.has_text(css(".help"), "once a deal, for 3 points")
}

test "the rules say that shade can change what may be played" {
  tab = open_sample()
  tab.click("How to play")
  expect tab.has_text(css(".help"), "shade can change which cards may be played")
}

test "the rules explain both marks in the schedule" {
  tab = open_sample()
  tab.click("How to play")
  expect tab.has_text(css(".help"), "An arrow points at the card that was led")
  expect tab.has_text(css(".help"), "a ring is around the one that won")
}

test "the rules explain the controls that aren't moves" {
  tab = open_sample()
  tab.click("How to play")
  for phrase in [
    "Hurry skips the pauses",
    "Look back at any scored deal",
    "Press a round in the schedule",
    "Try again from here",
    "Show their cards",
    "Back to the afternoon",
  ] {
    expect tab.has_text(css(".help"), phrase)
  }
}
