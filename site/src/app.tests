import test_tabs { css, wait }
import ./driver { after_deals, open_game, open_sample }

with test_tabs

test "the largest hand fits a phone, and on a laptop so does the table of inks beside it" {
  tab = open_game(after_deals(3, 3))
  tab.click("Next deal")
  tab.resize(360, 740)
  expect not tab.overflows_horizontally(css("html"))
  tab.resize(1280, 680)
  wait(1s)
  for part in [".hand", ".glass-table", ".schedule"] {
    box = tab.bounding_box(css(part))
    expect box.y + box.height <= 680.5
  }
}

test "clicking at random never breaks the page" {
  set_time_limit(2m)
  tab = open_sample()
  for _ in 0..10 {
    tab.run_random_steps(10)
    wait(5s)
  }
}
