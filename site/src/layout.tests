import test_tabs { css }
import ./driver { after_deals, open_game, open_sample }

with test_tabs

test "on a phone, the first hint is clear of the prediction panel" {
  tab = open_sample()
  tab.resize(360, 740)
  tab.click("Hint")
  expect not tab.bounding_box(css(".hint")).overlaps(tab.bounding_box(css(".panel")))
}

test "on a small phone, the final standings and the table of inks are whole" {
  tab = open_game(after_deals(3, 4))
  tab.resize(320, 568)
  expect not tab.overflows_horizontally(css(".panel, .glass-table td"))
}
