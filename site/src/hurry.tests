import test_tabs { css, open_tab, wait }
import ./driver { open_game, open_sample, playable, predict, status }
import ./samples { Point, after_deals, rewound, sample_at }
import ./saves { saved_game, store_game }

with test_tabs

test "Hurry brings the next turn at once, and isn't offered then" {
  tab = open_sample()
  expect not tab.is_visible("Hurry")
  predict(tab, 2)
  tab.click("Gold 2, red ink")
  tab.click("Hurry")
  expect tab.texts(css(".schedule .now")) == ["2"] and tab.count(css(".your-turn")) == 1
  expect tab.name_of(css(".played .seat-3:has(.led) svg")) == "Red 3, gold ink"
  expect saved_game(tab) == sample_at(:your_turn(2)) and not tab.is_visible("Hurry")
  wait(1m)
  expect saved_game(tab) == sample_at(:your_turn(2))
}

test "from every pause of a deal, Hurry makes just the moves that waiting does" {
  set_time_limit(2m)
  tab = open_sample()
  whole = after_deals(3, 1)
  your_turns = [1, 2, 3, 4, 5].map(round => Point.your_turn(round))
  stops = ([Point.dealt] + your_turns + [Point.scored]).map(it => rewound(whole, it).moves.size)
  for count in 0..=whole.moves.size {
    store_game(tab, whole.first(count))
    expect tab.is_visible("Hurry") == not stops.has(count)
    if not stops.has(count) { tab.click("Hurry") }
    stop = stops.first_where(it => it >= count) else panic("the deal's end is a stop")
    expect saved_game(tab).moves == whole.moves[..stop]
  }

  expect tab.is_visible("Next deal")
}

test "a tab that has fallen behind catches up, and doesn't hurry a game that it hasn't shown" {
  tab = open_game(sample_at(:odiles_turn(1)))
  store_game(tab, sample_at(:odiles_turn(2)), is_heard: false)
  tab.click("Hurry")
  expect saved_game(tab) == sample_at(:odiles_turn(2))
    and status(tab) == "Red was led. Odile is thinking…"
}

test "one tab hurries while another waits, and they play one game" {
  first = open_game(sample_at(:your_turn(1)))
  second = open_tab("/")
  for _ in 0..5 {
    first.click(playable(first)[0])
    wait(800ms)
    second.click("Hurry")
  }

  wait(1m)
  expect saved_game(first) == after_deals(3, 1) and first.is_visible("Next deal")
}

test "Hurry works when nothing can be saved" {
  tab = open_game(sample_at(:odiles_turn(1)))
  tab.set_storage_full(true)
  tab.click("Hurry")
  expect tab.texts(css(".schedule .now")) == ["2"] and tab.count(css(".your-turn")) == 1
}

test "after Hurry by keyboard, the cards are the next stop" {
  tab = open_game(sample_at(:odiles_turn(1)))
  tab.press_in("Hurry", "enter")
  tab.press("tab")
  expect tab.is_focused("Gold 4, gold ink")
}
