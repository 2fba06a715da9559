import test_tabs { BoundingBox, BrowserTab, becomes_true, css, wait }
import ./driver {
  held, labels, look_back, open_game, open_sample, play_rounds, playable, press_round, schedule_row,
  status, try_again, wait_for_turn,
}
import ./journal { Journal }
import ./rules/glass { Pane }
import ./rules/seats { all_seats }
import ./samples { after_deals, eight_cards, played_on, rewound, sample_at, with_moves }
import ./saves { saved_game, store_game }

with test_tabs

test "on a phone, the first hint is clear of the prediction panel" {
  tab = open_sample()
  tab.resize(360, 740)
  tab.click("Hint")
  expect not tab.bounding_box(css(".hint")).overlaps(tab.bounding_box(css(".panel")))
}

test "on a small phone, the final standings and the table of inks are whole" {
  tab = open_game(after_deals(3, 4))
  tab.resize(320, 568)
  expect not tab.overflows_horizontally(css(".panel, .glass-table td"))
}

test "the largest hand fits a phone, and on a laptop so does the table of inks beside it" {
  tab = open_game(after_deals(3, 3))
  tab.click("Next deal")
  tab.resize(360, 740)
  expect not tab.overflows_horizontally(css("html"))
  tab.resize(1280, 680)
  wait(1s)
  for part in [".hand", ".glass-table", ".schedule"] {
    box = tab.bounding_box(css(part))
    expect box.y + box.height <= 680.5
  }
}

test "with eight cards on a phone, each has its ink in readable type, and its own marks" {
  tab = open_game(eight_cards())
  tab.set_reduced_motion(true)
  tab.resize(each(320, 360, 430), 640)
  expect tab.texts(css(".ink-tag")) == [
    "red ink", "red ink", "red ink", "green ink", "green ink", "blue ink", "blue ink", "blue ink",
  ]
  expect tab.bounding_boxes(css(".ink-tag span")).all(word => word.height >= 11.0)
  expect not tab.overflows_horizontally(css("html, .ink-tag, .forecast"))
  cards = tab.bounding_boxes(css(".hand button"))
  for at, marks in tab.bounding_boxes(css(".forecast")) {
    expect cards[at].x < marks.x and marks.x + marks.width < cards[at].x + cards[at].width
    expect marks.y + marks.height <= 640.0
  }
}

// Returns each stage of a deal with the cat in each of his places, and the end of an afternoon.
fn scenes() -> List<Journal> {
  bribed = Pane.all.map(pane => Journal { seed: 3, moves: [:bribe(pane)] })
  var games: List<Journal> = [after_deals(3, 4)]
  for opening in bribed + [Journal { seed: 3 }] {
    scored = played_on(opening, 1)
    games += [opening, rewound(scored, :your_turn(1)), rewound(scored, :gathering(1)), scored]
  }

  going_up = with_moves(sample_at(:your_turn(3)), [:bribe(:sapphire)])
  games + [going_up] + crowded_scenes()
}

// In this last deal every seat goes over its prediction, which gives the longest tallies.
fn crowded_deal() -> Journal {
  played_on(with_moves(after_deals(8, 3), [:next_deal, :predict([0, 0, 0, 0])]), 4)
}

fn crowded_scenes() -> List<Journal> {
  scored = crowded_deal()
  [rewound(scored, :your_turn(5), deal: 4), rewound(scored, :gathering(5), deal: 4), scored]
}

fn shown(tab: BrowserTab, parts: [Text]) -> List<Text> {
  parts.filter(part => tab.is_visible(css(part)))
}

fn cut_off(tab: BrowserTab) -> List<Text> {
  shown(tab, ["html", "th", "td", ".panel", ".hint p"])
    .filter(part => tab.overflows_horizontally(css(part)))
}

fn collisions(tab: BrowserTab) -> List<Text> {
  parts = shown(tab, [
    ".hint", ".plaque > *", ".on-floor span", ".panel", ".played li", ".remark", ".prompt",
    ".hurry",
  ])
  boxes = parts.map(part => tab.bounding_boxes(css(part)))
  var found = List<Text>()
  for a in 0..parts.size {
    for b in 0..a {
      if boxes[a].any(box => boxes[b].any(other => box.overlaps(other))) {
        found.push("{parts[a]} and {parts[b]}")
      }
    }
  }

  found
}

// The cat may lie behind words. Pointing at them fails the test if he's in front.
fn expect_cat_behind(tab: BrowserTab) {
  cat = tab.bounding_box(css(".napping, .sitting"))
  for part in shown(tab, all_seats.map(seat => ".seat-{seat} .plaque") + [".hint", ".panel"]) {
    box = tab.bounding_box(css(part))
    if not box.overlaps(cat) { continue }
    x = (max(box.x, cat.x) + min(box.x + box.width, cat.x + cat.width)) / 2.0
    y = (max(box.y, cat.y) + min(box.y + box.height, cat.y + cat.height)) / 2.0
    tab.point_at(css(part), x - box.x, y - box.y)
  }
}

test "nothing that has to be read is covered or cut off, on a phone, a tablet or a laptop" {
  set_time_limit(2m)
  (width, height) = each((320, 568), (360, 740), (700, 1000), (800, 1100), (1000, 640), (1280, 680))
  tab = open_sample()
  tab.set_reduced_motion(true)
  tab.resize(width, height)
  for game in scenes() {
    store_game(tab, game)
    if tab.is_visible("Hint") { tab.press_in("Hint", "enter") }
    if tab.is_visible("Predict") { tab.click(css(".numbers button", text: "3")) }
    expect not tab.is_visible("Dismiss")
    expect cut_off(tab) + collisions(tab) == []
    expect_cat_behind(tab)
  }
}

// Returns the words of a card's label, as the cat's offer prints them.
fn printed(labels: [Text]) -> List<Text> { labels.map(label => label.replace(",", "")) }

test "the cat's offer shows every card and its five buttons, with no scrolling" {
  set_time_limit(2m)

  // Wren opens the deal of eight, so the player holds at most seven when three have been played.
  three_played = rewound(crowded_deal(), :your_turn(2), deal: 4)
  (game, cards) = each((eight_cards(), 8 + 1), (three_played, 7 + 3))
  tab = open_game(game)
  tab.set_reduced_motion(true)
  on_page = printed(labels(tab, ".played li", inner: "svg") + held(tab))
  tab.click("Bribe the cat")
  for (width, height) in [(360, 640), (420, 640), (768, 1024), (1000, 640), (1920, 1080)] {
    tab.resize(width, height)
    expect tab.texts(css(".card-chip")) == on_page
    expect not tab.overflows_horizontally(css(".offer, .offer li, .card-chip"))
    offer = tab.bounding_box(css(".offer"))
    expect is_inside(offer, BoundingBox { x: 0.0, y: 0.0, width: F64(width), height: F64(height) })
    boxes = tab.bounding_boxes(css(".offer li, .offer button"))
    expect boxes.size == cards + 5
    for at, box in boxes {
      expect is_inside(box, offer) and not boxes[..at].any(other => other.overlaps(box))
    }
  }
}

test "from a laptop's window up, the whole schedule can be read beside the cat's offer" {
  set_time_limit(2m)
  before_predicting = sample_at(:dealt, deal: 4)
  (game, cards) = each((before_predicting, 8), (eight_cards(), 8 + 1))
  tab = open_game(game)
  tab.set_reduced_motion(true)
  tab.click("Bribe the cat")
  for (width, height) in [(1366, 768), (1600, 896), (1920, 1080), (1366, 1400), (3440, 768)] {
    tab.resize(width, height)
    window = BoundingBox { x: 0.0, y: 0.0, width: F64(width), height: F64(height) }
    offer = tab.bounding_box(css(".offer"))
    rows = tab.bounding_boxes(css(".schedule tr"))
    expect rows.size == 1 + 8
      and rows.all(row => is_inside(row, window) and not row.overlaps(offer))
    boxes = tab.bounding_boxes(css(".offer li, .offer button"))
    expect boxes.size == cards + 5 and boxes.all(box => is_inside(box, offer))
    expect is_inside(offer, window)
  }
}

test "a step of a look back has its 32 cards and its buttons in view, however it's reached" {
  set_time_limit(2m)
  (width, height) = each((360, 640), (430, 640), (640, 640), (800, 1100), (1000, 640), (1366, 768))

  // The bribe adds a line to the first round's words.
  bribed = with_moves(sample_at(:your_turn(1), deal: 4), [:bribe(:ruby)])
  tab = open_game(played_on(bribed, 4))
  tab.set_reduced_motion(true)
  tab.resize(width, height)
  look_back(tab, 4, round: 1)
  window = BoundingBox { x: 0.0, y: 0.0, width: F64(width), height: F64(height) }
  expect tab.count(css(".open-hand li")) == 32 and tab.is_visible("You bribed the cat for Ruby.")
  boxes = tab.bounding_boxes(css(".open-hand li, .mark, .caption, .step, .legend, main button"))
  for at, box in boxes {
    expect is_inside(box, window) and not boxes[..at].any(other => other.overlaps(box))
  }

  expect not tab.overflows_horizontally(css("html, .ink-tag, .caption, main button"))
}

test "on a phone, a round that's pressed far down the page comes into view with its buttons" {
  set_time_limit(2m)
  tab = open_game(after_deals(3, 4))
  tab.set_reduced_motion(true)
  tab.resize(360, 640)
  window = BoundingBox { x: 0.0, y: 0.0, width: 360.0, height: 640.0 }
  for (round, card) in [(7, "Gold 8, green ink"), (2, "Red 8, red ink"), (2, "Red 8, red ink")] {
    tab.scroll_by(css("html"), 0.0, 2000.0)
    expect tab.bounding_box(css(".room, .step")).y < 0.0
    press_round(tab, round)
    expect tab.is_visible("Looking back at deal 4") and tab.is_visible("Round {round} of 8")
    expect tab.texts(css(".winner h3, .winner .chosen .mark"))
      == [if round == 7 { "You" } else { "Wren" }, "Led, won"]
    expect tab.name_of(css(".winner .chosen svg")) == card
    boxes = tab.bounding_boxes(css(".detour-bar, .step, .controls button, .open-hand li"))
    for at, box in boxes {
      expect is_inside(box, window) and not boxes[..at].any(other => other.overlaps(box))
    }
  }
}

test "a double click anywhere in a row of the schedule opens that row's round" {
  set_time_limit(2m)
  (width, height) = each((320, 568), (360, 640), (1366, 768))
  tab = open_game(after_deals(3, 4))
  tab.set_reduced_motion(true)
  tab.resize(width, height)
  for (round, across, down) in [(1, 0.5, 0.1), (8, 0.98, 0.9), (4, 0.02, 0.9), (5, 0.7, 0.1)] {
    tab.scroll_by(css("html"), 0.0, 2000.0)
    row = css(schedule_row(round))
    box = tab.bounding_box(row)
    expect box.height >= 24.0
    tab.point_at(row, across * box.width, down * box.height)
    for _ in 0..2 {
      tab.pointer_down()
      tab.pointer_up()
    }

    expect tab.is_visible("Round {round} of 8")
  }
}

test "a try's warning stays in view, when the page is scrolled and when the cat's offer is open" {
  set_time_limit(2m)
  (width, height) = each((360, 640), (800, 1100), (1000, 640), (1366, 768))
  window = BoundingBox { x: 0.0, y: 0.0, width: F64(width), height: F64(height) }
  tab = open_game(after_deals(3, 4))
  tab.set_reduced_motion(true)
  tab.resize(width, height)
  try_again(tab, 4, round: 1)
  warning = css(".detour-bar p")
  tab.click("Show their cards")
  expect not tab.overflows_horizontally(css("html, .ink-tag, .detour-bar"))
  tab.scroll_by(css("html"), 0.0, 2000.0)
  expect tab.bounding_boxes(css(".detour-bar > *")).all(part => is_inside(part, window))
  tab.click("Bribe the cat")
  expect not tab.bounding_box(warning).overlaps(tab.bounding_box(css(".offer")))
}

test "a try's cards fit a phone, and its result is whole on a small one" {
  set_time_limit(2m)
  tab = open_game(after_deals(3, 4))
  tab.set_reduced_motion(true)
  tab.resize(360, 640)
  try_again(tab, 4, round: 1)
  expect tab.bounding_boxes(css(".hand li")).all(card => card.y + card.height <= 640.0)
  tab.resize(320, 568)
  try_again(tab, 4, round: 8)
  play_rounds(tab, 1)
  expect tab.is_visible("Second try: −6. At the table: −6.")
    and cut_off(tab) + collisions(tab) == []
}

test "on a phone, the four hands of a try can be read at once, and played from" {
  set_time_limit(2m)
  (width, height, scrolled) = each((360, 640, 0.0), (360, 640, 2000.0), (430, 740, 100.0))
  window = BoundingBox { x: 0.0, y: 0.0, width: F64(width), height: F64(height) }
  tab = open_game(after_deals(3, 4))
  tab.set_reduced_motion(true)
  tab.resize(width, height)
  try_again(tab, 4, round: 1)
  tab.scroll_by(css("html"), 0.0, scrolled)
  tab.click("Show their cards")
  expect status(tab) == "You must follow blue. Wren’s 7 is winning."
  expect tab.count(css(".hand li")) == 8 and tab.count(css(".their-cards li")) == 23
  boxes = tab.bounding_boxes(css(".detour-bar, .rival h2, .their-cards li, .prompt, .hand li"))
  room = tab.bounding_box(css(".room"))
  for at, box in boxes {
    expect is_inside(box, window) and not (boxes[..at] + [room]).any(other => other.overlaps(box))
  }

  expect room.height >= 368.0 and tab.bounding_box(css("aside")).y >= room.y + room.height
  hand = tab.bounding_box(css(".hand"))
  tab.click("Blue 1, green ink")
  tab.click("Hurry")
  expect tab.count(css(".hand li")) == 7 and tab.bounding_box(css(".hand")) == hand
}

const try_parts = ".detour-bar, .rival h2, .their-cards li, .prompt, .hand li"

const room_parts = ".played li, .tally, .hint, .on-floor span"

// Returns those of the parts that are outside the window, or that overlap another.
fn out_of_view(tab: BrowserTab, parts: Str, width: Int, height: Int) -> List<BoundingBox> {
  window = BoundingBox { x: 0.0, y: 0.0, width: F64(width), height: F64(height) }
  boxes = tab.bounding_boxes(css(parts))
  boxes.filter(box => not is_inside(box, window) or boxes.count(other => other.overlaps(box)) > 1)
}

test "on a laptop, the four hands of a try can be read at once, and from 1280 by 720 the room too" {
  set_time_limit(2m)
  (width, height) = each((1280, 720), (1024, 768), (640, 640))
  tab = open_game(after_deals(3, 4))
  tab.set_reduced_motion(true)
  tab.resize(width, height)
  try_again(tab, 4, round: 1)
  tab.click("Show their cards")
  expect status(tab) == "You must follow blue. Wren’s 7 is winning."
  expect tab.is_visible("Second try: this doesn't count")
  expect tab.count(css(".hand li .forecast")) == 8 and tab.count(css(".their-cards li")) == 23
  expect out_of_view(tab, try_parts, width, height) == []
  if width == 1280 {
    expect tab.name_of(css(".played .seat-3 svg")).starts_with("Blue 7")
    expect tab.bounding_boxes(css(room_parts)).size == 1 + 4 + 2
    expect out_of_view(tab, "{try_parts}, {room_parts}", width, height) == []
  }
}

// Resizes the window to each of these heights, and returns those at which something is out of view.
fn heights_too_short(tab: BrowserTab, width: Int, heights: [Int]) -> List<Int> {
  heights.filter(height => {
    tab.resize(width, height)
    parts = if width >= 1280 and height >= 720 { "{try_parts}, .room" } else { try_parts }
    not out_of_view(tab, parts, width, height).is_empty()
      or tab.overflows_horizontally(css("html, .ink-tag, .forecast"))
  })
}

test "the four hands of a try fit any window from 360 by 640 up" {
  set_time_limit(2m)
  tab = open_game(after_deals(3, 4))
  tab.set_reduced_motion(true)
  try_again(tab, 4, round: 1)
  tab.click("Show their cards")

  // A layout is tightest on either side of a size at which it changes.
  widths: List<Int> = each(
    [360, 430, 544, 545, 600, 700, 800, 900],
    [992, 993, 1039, 1040, 1150, 1279],
    [1280, 1320, 1440, 1599, 1600, 2560],
  )
  heights = [640, 704, 705, 719, 720, 768, 879, 880, 896, 1023, 1024, 1400]
  for width in widths {
    expect (width, heights_too_short(tab, width, heights)) == (width, [])
  }
}

test "turning the rivals' cards over brings all four hands into view, from anywhere on the page" {
  set_time_limit(2m)
  (width, height) = each((640, 640), (1024, 768), (1280, 720))
  tab = open_game(after_deals(3, 4))
  tab.set_reduced_motion(true)
  tab.resize(width, height)
  try_again(tab, 4, round: 1)
  tab.scroll_by(css("html"), 0.0, 2000.0)
  tab.click("Show their cards")
  expect out_of_view(tab, try_parts, width, height) == []
}

test "at 1280 by 720, nothing in the room is covered in a try with the rivals' cards showing" {
  set_time_limit(2m)
  (deal, round) = each((1, 0), (4, 0), (4, 7))
  tab = open_game(after_deals(3, 4))
  tab.set_reduced_motion(true)
  tab.resize(1280, 720)
  try_again(tab, deal, round: round)
  tab.click("Show their cards")
  expect_clear_room(tab)
  if round == 0 {
    tab.click(css(".numbers button", text: "3"))
    expect_clear_room(tab)
    return
  }

  // Every seat has a card on the table before each round is gathered.
  for _ in 0..2 {
    tab.click(playable(tab)[0])
    expect becomes_true(10s, () => tab.count(css(".played li")) == 4)
    expect_clear_room(tab)
    wait_for_turn(tab)
    expect_clear_room(tab)
  }

  expect tab.is_visible(css(".result"))
}

fn expect_clear_room(tab: BrowserTab) {
  if tab.is_visible("Hint") { tab.click("Hint") }
  expect cut_off(tab) + collisions(tab) == []
  expect out_of_view(tab, ".detour-bar, .their-cards, .room, .prompt", 1280, 720) == []
}

test "a double tap on the way back makes no real move, however far a try has been scrolled" {
  set_time_limit(2m)
  game = after_deals(3, 1)
  tab = open_game(game)
  tab.set_reduced_motion(true)
  tab.resize(360, 640)
  next_deal = tab.bounding_box(css(".result .primary"))
  shows_cards = each(false, true)
  for above in [20.0, 0.0, -20.0, -40.0, -60.0] {
    try_again(tab, 1)
    if shows_cards { tab.click("Show their cards") }
    tab.scroll_by(css("html"), 0.0, next_deal.y - above)
    tab.point_at("Back to the afternoon", 10.0, 10.0)
    for _ in 0..2 {
      tab.pointer_down()
      tab.pointer_up()
    }

    expect saved_game(tab) == game and tab.is_visible("Next deal")
  }
}

fn is_inside(inner: BoundingBox, outer: BoundingBox) -> Bool {
  outer.x <= inner.x
    and inner.x + inner.width <= outer.x + outer.width
    and outer.y <= inner.y
    and inner.y + inner.height <= outer.y + outer.height
}
