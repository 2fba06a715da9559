import test_tabs { BrowserTab, becomes_true, css, wait }
import ../driver {
  look_back, open_game, open_sample, past_card, play_rounds, playable, predict, press_round,
  schedule_cell, schedule_row, table_rows,
}
import ../rules/seats { all_seats }
import ../samples { after_deals, sample_at, second_deal }
import ../saves { saved_game, store_game }

with test_tabs

test "the whole schedule is published before anyone predicts" {
  tab = open_sample()
  expect tab.texts(css(".schedule th")) == ["Round", "You", "Odile", "Barnaby", "Wren"]
  expect table_rows(tab, ".schedule") == [
    "1 Emerald Sapphire Ruby Amber",
    "2 Amber Emerald Sapphire Ruby",
    "3 Ruby Amber Emerald Sapphire",
    "4 Sapphire Ruby Amber Emerald",
    "5 Emerald Sapphire Ruby Amber",
  ]
}

test "a finished round shows each card under its owner's name" {
  tab = open_sample()
  predict(tab, 2)
  play_rounds(tab, 2)
  expect all_seats.map(seat => past_card(tab, 2, seat))
    == ["Gold 4, gold ink", "Green 1, gold ink", "Red 4, red ink, won", "Red 3, gold ink, led"]
  expect tab.texts(css(".schedule .now")) == ["3"]
}

// Returns the seats whose cards have this mark, round by round.
fn marked(tab: BrowserTab, mark: Str) -> List<Int> {
  [1, 2, 3, 4, 5].flat_map(round => [0, 1, 2, 3].filter(seat => {
    tab.count(css("{schedule_cell(round, seat)} {mark}")) == 1
  }))
}

test "each past round marks the card that led and the card that won, which may be the same" {
  tab = open_game(after_deals(3, 1))
  expect marked(tab, ".led") == [0, 3, 2, 2, 3]
  expect marked(tab, ".won") == [3, 2, 2, 3, 3]
  expect [3, 5].map(round => tab.name_of(css("{schedule_row(round)} .led.won")))
    == ["Blue 5, blue ink, led, won", "Gold 2, gold ink, led, won"]
}

fn pressable(tab: BrowserTab) -> List<Int> {
  [1, 2, 3, 4, 5, 6, 7, 8].filter(round => tab.is_visible("Look back at round {round}"))
}

test "no round can be pressed until its deal is scored, since the rivals still hold cards" {
  (game, finished) = each((sample_at(:gathering(5)), 4), (sample_at(:odiles_turn(3), deal: 2), 2))
  tab = open_game(game)
  expect tab.count(css(".schedule .won")) == finished and pressable(tab) == []
  store_game(tab, after_deals(3, 2))
  expect pressable(tab) == [1, 2, 3, 4, 5, 6]
  tab.click("Next deal")
  expect pressable(tab) == []
}

test "every round can be pressed in a look, and just the finished ones in a try" {
  set_time_limit(2m)
  tab = open_game(second_deal())
  look_back(tab, 1)
  expect pressable(tab) == [1, 2, 3, 4, 5]
  press_round(tab, 3)
  expect pressable(tab) == [1, 2, 3, 4, 5] and tab.texts(css(".schedule .now")) == ["3"]
  tab.click("Try again from here")
  expect pressable(tab) == [1, 2]
  tab.click(playable(tab)[0])
  expect becomes_true(5s, () => tab.count(css(".played li")) == 4)
  expect pressable(tab) == [1, 2]
  wait(2s)
  expect pressable(tab) == [1, 2, 3]

  // The try's rivals are still pausing, and mustn't bring it back.
  press_round(tab, 2)
  wait(1m)
  expect tab.is_visible("Round 2 of 5") and saved_game(tab) == second_deal()
}
