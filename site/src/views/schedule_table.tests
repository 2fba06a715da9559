import test_tabs { css }
import ../driver { open_sample, play_rounds, predict, table_rows }

with test_tabs

test "the whole schedule is published before anyone predicts" {
  tab = open_sample()
  expect tab.texts(css(".schedule th")) == ["Round", "You", "Odile", "Barnaby", "Wren"]
  expect table_rows(tab, ".schedule") == [
    "1 Emerald Sapphire Ruby Amber",
    "2 Amber Emerald Sapphire Ruby",
    "3 Ruby Amber Emerald Sapphire",
    "4 Sapphire Ruby Amber Emerald",
    "5 Emerald Sapphire Ruby Amber",
  ]
}

test "a finished round shows each card under its owner's name" {
  tab = open_sample()
  predict(tab, 2)
  play_rounds(tab, 2)
  shown = [2, 3, 4, 5].map(
    at => tab.name_of(css(".schedule tr:nth-of-type(2) td:nth-of-type({at}) .past"))
  )
  expect shown
    == ["Gold 4, gold ink", "Green 1, gold ink", "Red 4, red ink, won", "Red 3, gold ink"]
  expect tab.texts(css(".schedule .now")) == ["3"]
}
