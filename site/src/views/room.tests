import test_tabs { BrowserTab, css, wait }
import ../driver { labels, open_game, open_sample, play_rounds, predict }
import ../samples { sample_at }

with test_tabs

test "each player's pane, wins and prediction are shown, and the clock moves on" {
  tab = open_sample()
  expect tab.texts(css(".player h2")) == ["You", "Odile", "Barnaby", "Wren"]
  expect tab.texts(css(".player .light-name")) == ["Emerald", "Sapphire", "Ruby", "Amber"]
  expect tab.texts(css(".tally")) == [] and tab.is_visible("1:00 pm · Deal 1 of 4")
  predict(tab, 2)
  play_rounds(tab, 3)
  expect tab.texts(css(".player .light-name")) == ["Sapphire", "Ruby", "Amber", "Emerald"]
  expect tab.texts(css(".tally")) == ["Won 0 of 2", "Won 0 of 0", "Won 2 of 2", "Won 1 of 2"]
  expect tab.is_visible("1:36 pm · Deal 1 of 4")
}

test "the table shows each card in its owner's light, and marks the lead and the best" {
  tab = open_sample()
  predict(tab, 2)
  tab.click("Gold 2, red ink")
  wait(2500ms)
  expect labels(tab, ".played li", inner: "svg")
    == ["Gold 2, red ink", "Red 1, red ink", "Gold 4, green ink", "Gold 5, gold ink"]
  expect tab.name_of(css(".played li:has(.led) svg")) == "Gold 2, red ink"
  expect tab.name_of(css(".played .best.seat-3 svg")) == "Gold 5, gold ink"
  expect tab.name_of(css(".played .off-color svg")) == "Red 1, red ink"
}

test "play goes clockwise from the leader" {
  first = open_game(sample_at(:gathering(1)))
  expect first.texts(css(".played .sr-only")) == ["You", "Odile", "Barnaby", "Wren"]
  third = open_game(sample_at(:gathering(3)))
  expect third.texts(css(".played .sr-only")) == ["Barnaby", "Wren", "You", "Odile"]
}

// Returns the seat that's nearest to a patch of light, as the browser has laid them out.
fn seat_in(tab: BrowserTab, tint: Str) -> Seat? {
  patch = tab.bounding_box(css(".pane.tint-{tint} .field"))
  all_seats.min_by(seat => {
    player = tab.bounding_box(css(".player.seat-{seat}"))
    across = player.x + player.width / 2.0 - patch.x - patch.width / 2.0
    down = player.y + player.height / 2.0 - patch.y - patch.height / 2.0
    (across.abs() + down.abs()).to_int_clamped(0, 10_000)
  })
}

test "each patch of light falls on the player whose pane it is" {
  tab = open_sample()
  tab.set_reduced_motion(true)
  tints = ["red", "gold", "green", "blue"]
  expect tints.filter_map(tint => seat_in(tab, tint)) == [2, 3, 0, 1]
  predict(tab, 2)
  play_rounds(tab, 1)
  expect tints.filter_map(tint => seat_in(tab, tint)) == [3, 0, 1, 2]
}

test "a tally is marked while it's exact, and once it has gone over" {
  set_time_limit(2m)
  tab = open_sample()
  predict(tab, 2)
  play_rounds(tab, 5)
  expect tab.texts(css(".tally.gain")) == ["Won 0 of 0", "Won 2 of 2"]
  expect tab.texts(css(".tally.loss")) == ["Won 3, 1 over"]
  expect tab.texts(css(".tally")) == ["Won 0 of 2", "Won 0 of 0", "Won 2 of 2", "Won 3, 1 over"]
}
