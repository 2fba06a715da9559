import test_tabs { BrowserTab, css }
import ../driver { after_deals, open_game, open_sample, play_rounds, predict, table_rows }

with test_tabs

test "the whole schedule is published before anyone predicts" {
  tab = open_sample()
  expect tab.texts(css(".schedule th")) == ["Round", "You", "Odile", "Barnaby", "Wren"]
  expect table_rows(tab, ".schedule") == [
    "1 Emerald Sapphire Ruby Amber",
    "2 Amber Emerald Sapphire Ruby",
    "3 Ruby Amber Emerald Sapphire",
    "4 Sapphire Ruby Amber Emerald",
    "5 Emerald Sapphire Ruby Amber",
  ]
}

test "a finished round shows each card under its owner's name" {
  tab = open_sample()
  predict(tab, 2)
  play_rounds(tab, 2)
  shown = [2, 3, 4, 5].map(
    at => tab.name_of(css(".schedule tr:nth-of-type(2) td:nth-of-type({at}) .past"))
  )
  expect shown
    == ["Gold 4, gold ink", "Green 1, gold ink", "Red 4, red ink, won", "Red 3, gold ink, led"]
  expect tab.texts(css(".schedule .now")) == ["3"]
}

// Returns the seats whose cards have this mark, round by round.
fn marked(tab: BrowserTab, mark: Str) -> List<Int> {
  [1, 2, 3, 4, 5].flat_map(round => [0, 1, 2, 3].filter(seat => {
    tab.count(css(".schedule tr:nth-of-type({round}) td:nth-of-type({seat + 2}) {mark}")) == 1
  }))
}

test "each past round marks the card that led and the card that won, which may be the same" {
  tab = open_game(after_deals(3, 1))
  expect marked(tab, ".led") == [0, 3, 2, 2, 3]
  expect marked(tab, ".won") == [3, 2, 2, 3, 3]
  expect [3, 5].map(round => tab.name_of(css(".schedule tr:nth-of-type({round}) .led.won")))
    == ["Blue 5, blue ink, led, won", "Gold 2, gold ink, led, won"]
}
