// Where things lie on the page, in windows of many sizes. try_layout.tests does this for a try.
import test_tabs { BrowserTab, css, wait }
import ./boxes {
  WindowSize, hard_to_read, misplaced, open_in_window, out_of_view, press_twice, scroll_down,
  those_shown, to_the_end,
}
import ./driver { held, labels, look_back, open_game, open_sample, press_round, schedule_row }
import ./journal { Journal }
import ./rules/glass { Pane }
import ./rules/seats { all_seats }
import ./samples { after_deals, eight_cards, played_on, rewound, sample_at, with_moves }
import ./saves { store_game }

with test_tabs

test "on a phone, the first hint is clear of the prediction panel" {
  tab = open_sample()
  tab.resize(360, 740)
  tab.click("Hint")
  expect not tab.bounding_box(css(".hint")).overlaps(tab.bounding_box(css(".panel")))
}

test "on a small phone, the final standings and the table of inks are whole" {
  tab = open_game(after_deals(3, 4))
  tab.resize(320, 568)
  expect not tab.overflows_horizontally(css(".panel, .glass-table td"))
}

test "the largest hand fits a phone, and on a laptop so does the table of inks beside it" {
  tab = open_game(after_deals(3, 3))
  tab.click("Next deal")
  tab.resize(360, 740)
  expect not tab.overflows_horizontally(css("html"))
  tab.resize(1280, 680)
  wait(1s)
  for part in [".hand", ".glass-table", ".schedule"] {
    box = tab.bounding_box(css(part))
    expect box.y + box.height <= 680.5
  }
}

test "with eight cards on a phone, each has its ink in readable type, and its own marks" {
  tab = open_in_window(eight_cards(), (each(320, 360, 430), 640))
  expect tab.texts(css(".ink-tag")) == [
    "red ink", "red ink", "red ink", "green ink", "green ink", "blue ink", "blue ink", "blue ink",
  ]
  expect tab.bounding_boxes(css(".ink-tag span")).all(word => word.height >= 11.0)
  expect not tab.overflows_horizontally(css("html, .ink-tag, .forecast"))
  cards = tab.bounding_boxes(css(".hand button"))
  for at, marks in tab.bounding_boxes(css(".forecast")) {
    expect cards[at].x < marks.x and marks.x + marks.width < cards[at].x + cards[at].width
    expect marks.y + marks.height <= 640.0
  }
}

test "nothing that has to be read is covered or cut off, on a phone, a tablet or a laptop" {
  set_time_limit(2m)
  window = each((320, 568), (360, 740), (700, 1000), (800, 1100), (1000, 640), (1280, 680))
  tab = open_in_window(sample_at(:dealt), window)
  for game in scenes() {
    store_game(tab, game)
    if tab.is_visible("Hint") { tab.press_in("Hint", "enter") }
    if tab.is_visible("Predict") { tab.click(css(".numbers button", text: "3")) }
    expect not tab.is_visible("Dismiss")
    expect hard_to_read(tab) == []
    expect_cat_behind(tab)
  }
}

test "the cat's offer shows every card and its five buttons, with no scrolling" {
  set_time_limit(2m)

  // Wren opens the deal of eight, so the player holds at most seven when three have been played.
  three_played = rewound(crowded_deal(), :your_turn(2), deal: 4)
  (game, cards) = each((eight_cards(), 8 + 1), (three_played, 7 + 3))
  tab = open_game(game)
  tab.set_reduced_motion(true)
  on_page = labels(tab, ".played li", inner: "svg") + held(tab)
  tab.click("Bribe the cat")
  for window in [(360, 640), (420, 640), (768, 1024), (1000, 640), (1920, 1080)] {
    tab.resize(window.0, window.1)
    expect tab.texts(css(".card-chip")) == on_page.map(label => label.replace(",", ""))
    expect not tab.overflows_horizontally(css(".offer, .offer li, .card-chip"))
    expect_whole_offer(tab, cards, window)
  }
}

test "from a laptop's window up, the whole schedule can be read beside the cat's offer" {
  set_time_limit(2m)
  (game, cards) = each((sample_at(:dealt, deal: 4), 8), (eight_cards(), 8 + 1))
  tab = open_game(game)
  tab.set_reduced_motion(true)
  tab.click("Bribe the cat")
  for window in [(1366, 768), (1600, 896), (1920, 1080), (1366, 1400), (3440, 768)] {
    tab.resize(window.0, window.1)
    expect tab.bounding_boxes(css(".schedule tr")).size == 1 + 8
    expect out_of_view(tab, ".schedule tr, .offer", window) == []
    expect_whole_offer(tab, cards, window)
  }
}

test "a step of a look back has its 32 cards and its buttons in view, however it's reached" {
  set_time_limit(2m)
  window = each((360, 640), (430, 640), (640, 640), (800, 1100), (1000, 640), (1366, 768))

  // The bribe adds a line to the first round's words.
  bribed = with_moves(sample_at(:your_turn(1), deal: 4), [:bribe(:ruby)])
  tab = open_in_window(played_on(bribed, 4), window)
  look_back(tab, 4, round: 1)
  expect tab.count(css(".open-hand li")) == 32 and tab.is_visible("You bribed the cat for Ruby.")
  expect out_of_view(tab, ".open-hand li, .mark, .caption, .step, .legend, main button", window)
    == []
  expect not tab.overflows_horizontally(css("html, .ink-tag, .caption, main button"))
}

test "on a phone, a round that's pressed far down the page comes into view with its buttons" {
  set_time_limit(2m)
  window = (360, 640)
  tab = open_in_window(after_deals(3, 4), window)
  for (round, card) in [(7, "Gold 8, green ink"), (2, "Red 8, red ink"), (2, "Red 8, red ink")] {
    scroll_down(tab, to_the_end)
    expect tab.bounding_box(css(".room, .step")).y < 0.0
    press_round(tab, round)
    expect tab.is_visible("Looking back at deal 4") and tab.is_visible("Round {round} of 8")
    expect tab.texts(css(".winner h3, .winner .chosen .mark"))
      == [if round == 7 { "You" } else { "Wren" }, "Led, won"]
    expect tab.name_of(css(".winner .chosen svg")) == card
    expect out_of_view(tab, ".detour-bar, .step, .controls button, .open-hand li", window) == []
  }
}

test "a double click anywhere in a row of the schedule opens that row's round" {
  set_time_limit(2m)
  tab = open_in_window(after_deals(3, 4), each((320, 568), (360, 640), (1366, 768)))
  for (round, across, down) in [(1, 0.5, 0.1), (8, 0.98, 0.9), (4, 0.02, 0.9), (5, 0.7, 0.1)] {
    scroll_down(tab, to_the_end)
    row = css(schedule_row(round))
    box = tab.bounding_box(row)
    expect box.height >= 24.0
    tab.point_at(row, across * box.width, down * box.height)
    press_twice(tab)
    expect tab.is_visible("Round {round} of 8")
  }
}

// Returns each stage of a deal with the cat in each of his places, and the end of an afternoon.
fn scenes() -> List<Journal> {
  bribed = Pane.all.map(pane => Journal { seed: 3, moves: [:bribe(pane)] })
  var games: List<Journal> = [after_deals(3, 4)]
  for opening in bribed + [Journal { seed: 3 }] {
    scored = played_on(opening, 1)
    games += [opening, rewound(scored, :your_turn(1)), rewound(scored, :gathering(1)), scored]
  }

  going_up = with_moves(sample_at(:your_turn(3)), [:bribe(:sapphire)])
  games + [going_up] + crowded_scenes()
}

// In this last deal every seat goes over its prediction, which gives the longest tallies.
fn crowded_deal() -> Journal {
  played_on(with_moves(after_deals(8, 3), [:next_deal, :predict([0, 0, 0, 0])]), 4)
}

fn crowded_scenes() -> List<Journal> {
  scored = crowded_deal()
  [rewound(scored, :your_turn(5), deal: 4), rewound(scored, :gathering(5), deal: 4), scored]
}

// The cat may lie behind words. Pointing at them fails the test if he's in front.
fn expect_cat_behind(tab: BrowserTab) {
  cat = tab.bounding_box(css(".napping, .sitting"))
  for part in those_shown(
    tab,
    all_seats.map(seat => ".seat-{seat} .plaque") + [".hint", ".panel"],
  ) {
    box = tab.bounding_box(css(part))
    if not box.overlaps(cat) { continue }
    x = (max(box.x, cat.x) + min(box.x + box.width, cat.x + cat.width)) / 2.0
    y = (max(box.y, cat.y) + min(box.y + box.height, cat.y + cat.height)) / 2.0
    tab.point_at(css(part), x - box.x, y - box.y)
  }
}

fn expect_whole_offer(tab: BrowserTab, cards: Int, window: WindowSize) {
  parts = ".offer li, .offer button"
  expect out_of_view(tab, ".offer", window) == []
  expect tab.bounding_boxes(css(parts)).size == cards + 5
  expect misplaced(tab, parts, tab.bounding_box(css(".offer"))) == []
}
