import test_tabs { css, open_tab }
import ../driver {
  bribe, held, open_game, open_sample, play_rounds, playable, predict, status, table_rows,
}
import ../samples { eight_cards, sample_at }

with test_tabs

test "the cat's shade shows a hand in plain ink, and goes into the schedule" {
  tab = open_sample()
  bribe(tab, "green")
  expect held(tab)[..2] == ["Red 2, red ink", "Gold 4, gold ink"]
  expect table_rows(tab, ".schedule")[..2]
    == ["1 Shade Sapphire Ruby Amber", "2 Amber Shade Sapphire Ruby"]
  expect tab.texts(css(".glass-table .now")) == ["Shade"]
  expect tab.name_of(css(".napping.over-0")) == "The cat is asleep on emerald"
  expect tab.count(css(".pane.tint-shade")) == 1 and tab.count(css(".pane.tint-green")) == 0
  expect not tab.is_visible("Bribe the cat")
}

test "a bribe is paid for once, and the cat is back for the next deal" {
  set_time_limit(2m)
  tab = open_sample()
  predict(tab, 2)
  play_rounds(tab, 4)
  bribe(tab, "green")
  play_rounds(tab, 1)
  expect status(tab) == "You predicted 2 and won 0. The cat takes 3 points."
  tab.click("Next deal")
  expect table_rows(tab, ".scores")[4] == "Total −7 5 15 −2"
  expect tab.is_enabled("Bribe the cat")
}

test "the offer says what each pane would do, and the cat waits if a card lies under it" {
  tab = open_sample()
  predict(tab, 2)
  play_rounds(tab, 2)
  tab.click("Bribe the cat")
  expect tab.texts(css(".panes small")) == [
    "Shades you now.",
    "Shades Odile now.",
    "Shades Wren next round, and you in round 5.",
    "Shades you next round.",
  ]
  tab.click(css(".panes > .tint-blue"))
  expect tab.is_visible("Going up to Sapphire next round")
  expect tab.name_of(css(".played .seat-3 svg")) == "Blue 3, green ink"
  play_rounds(tab, 1)
  expect held(tab) == ["Green 2, green ink", "Green 5, green ink"]
}

test "a cat who waits names his pane, and his shade is in the schedule" {
  tab = open_game(sample_at(:your_turn(3)))
  bribe(tab, "green")
  expect tab.is_visible("Going up to Emerald next round")
  expect table_rows(tab, ".schedule")[2..] == [
    "3 Ruby Amber Emerald Sapphire",
    "4 Sapphire Ruby Amber Shade",
    "5 Shade Sapphire Ruby Amber",
  ]
}

test "a pane that has nothing left to shade can't be bought" {
  tab = open_sample()
  predict(tab, 2)
  play_rounds(tab, 4)
  tab.click("Bribe the cat")
  expect tab.texts(css(".panes b")) == ["Ruby", "Amber", "Emerald", "Sapphire"]
  expect tab.texts(css(".panes small")) == [
    "Shades Barnaby now.",
    "Its last card has been played.",
    "Shades you now.",
    "Shades Odile now.",
  ]
  expect tab.texts(css(".panes :disabled b")) == ["Amber"]
}

test "an offer can be withdrawn, and the cat ignores the player on a rival's turn" {
  tab = open_sample()
  predict(tab, 2)
  tab.click("Bribe the cat")
  tab.click("Keep my sardine")
  tab.click("Gold 2, red ink")
  expect tab.is_disabled("Bribe the cat")
}

test "an offer lapses when another tab plays on" {
  tab = open_sample()
  tab.click("Bribe the cat")
  expect tab.is_visible("Keep my sardine")
  predict(open_tab("/"), 2)
  expect not tab.is_visible("Keep my sardine")
}

test "the sleeping cat drifts with its pane" {
  tab = open_sample()
  bribe(tab, "red")
  predict(tab, 2)
  play_rounds(tab, 1)
  expect tab.name_of(css(".napping.over-3")) == "The cat is asleep on ruby"
  expect tab.texts(css(".player .light-name")) == ["Amber", "Emerald", "Sapphire", "Shade"]
}

test "the offer shows the cards, and its shade can get the player out of following" {
  tab = open_game(eight_cards(round: 3))
  tab.resize(360, 640)
  tab.click("Bribe the cat")
  expect tab.texts(css(".round-cards li")) == ["Wren led Gold 4 gold ink"]
  expect tab.texts(css(".held-cards li")) == [
    "Gold 6 red ink", "Gold 7 red ink", "Green 1 green ink", "Green 4 green ink", "Blue 7 blue ink",
    "Blue 8 blue ink",
  ]
  tab.click(css(".panes > .tint-green"))
  expect held(tab)[..2] == ["Red 6, red ink", "Red 7, red ink"]
  expect status(tab) == "You have no gold in this light, so throw away any card."
  expect playable(tab).size == 6
}
