import test_tabs { css }
import ../driver { open_sample, table_rows }

test "the table shows every ink in every light, and marks the player's row" with test_tabs {
  tab = open_sample()
  expect tab.texts(css(".glass-table th"))
    == ["Under", "Red ink", "Gold ink", "Green ink", "Blue ink"]
  expect table_rows(tab, ".glass-table") == [
    "Ruby red red gold blue",
    "Amber red gold gold green",
    "Emerald gold green green blue",
    "Sapphire red green blue blue",
    "Shade red gold green blue",
  ]
  expect tab.texts(css(".glass-table .now")) == ["Emerald"]
}
