// Where things lie on the page during a second try. try_bar.css describes its layouts.
import test_tabs { BrowserTab, becomes_true, css }
import ./boxes {
  WindowSize, hard_to_read, open_in_window, out_of_view, press_twice, scroll_down, to_the_end,
}
import ./driver { play_rounds, playable, status, try_again, wait_for_turn }
import ./samples { after_deals }
import ./saves { saved_game }

with test_tabs

const four_hands = ".detour-bar, .rival h2, .their-cards li, .prompt, .hand li"

// No try has more cards than this one, from round 1 of the last deal. Only Wren has played.
fn open_fullest_try(window: WindowSize) -> BrowserTab {
  tab = open_in_window(after_deals(3, 4), window)
  try_again(tab, 4, round: 1)
  tab
}

test "the warning stays in view, when the page is scrolled and when the cat's offer is open" {
  set_time_limit(2m)
  window = each((360, 640), (800, 1100), (1000, 640), (1366, 768))
  tab = open_fullest_try(window)
  tab.click("Show their cards")
  expect not tab.overflows_horizontally(css("html, .ink-tag, .detour-bar"))
  scroll_down(tab, to_the_end)
  expect out_of_view(tab, ".detour-bar > *", window) == []
  tab.click("Bribe the cat")
  expect not tab.bounding_box(css(".detour-bar p")).overlaps(tab.bounding_box(css(".offer")))
}

test "with their cards hidden, the player's fit a phone" {
  set_time_limit(2m)
  window = (360, 640)
  expect out_of_view(open_fullest_try(window), ".hand li", window) == []
}

test "showing their cards brings all four hands into view, from anywhere on the page" {
  set_time_limit(2m)
  (window, scrolled) = each(
    ((360, 640), 0.0),
    ((360, 640), to_the_end),
    ((430, 740), 100.0),
    ((640, 640), 0.0),
    ((640, 640), to_the_end),
    ((1024, 768), 0.0),
    ((1024, 768), to_the_end),
    ((1280, 720), 0.0),
    ((1280, 720), to_the_end),
  )
  tab = open_fullest_try(window)
  scroll_down(tab, scrolled)
  tab.click("Show their cards")
  expect status(tab) == "You must follow blue. Wren’s 7 is winning."
  expect tab.is_visible("Second try: this doesn't count")
    and tab.count(css(".their-cards li")) == 23
  expect tab.count(css(".hand li")) == 8 and tab.count(css(".hand li .forecast")) == 8
  expect out_of_view(tab, four_hands, window) == []
  if window == (1280, 720) {
    in_room = ".played li, .tally, .hint, .on-floor span"
    expect tab.name_of(css(".played .seat-3 svg")).starts_with("Blue 7")
    expect tab.bounding_boxes(css(in_room)).size == 1 + 4 + 2
    expect out_of_view(tab, "{four_hands}, {in_room}", window) == []
  }
}

test "the four hands fit any window from 360 by 640 up, and from 1280 by 720 so does the room" {
  set_time_limit(2m)
  tab = open_fullest_try((1280, 720))
  tab.click("Show their cards")

  // A layout is tightest on either side of a size at which it changes.
  widths: List<Int> = each(
    [360, 430, 544, 545, 600, 700, 800, 900],
    [992, 993, 1039, 1040, 1150, 1279],
    [1280, 1320, 1440, 1599, 1600, 2560],
  )
  for width in widths {
    for height in [640, 704, 705, 719, 720, 768, 879, 880, 896, 1023, 1024, 1400] {
      window = (width, height)
      tab.resize(width, height)
      parts = if width >= 1280 and height >= 720 { "{four_hands}, .room" } else { four_hands }
      is_too_wide = tab.overflows_horizontally(css("html, .ink-tag, .forecast"))
      expect (window, out_of_view(tab, parts, window), is_too_wide) == (window, [], false)
    }
  }
}

test "on a phone, the room keeps its height below the four hands, and playing doesn't move them" {
  set_time_limit(2m)
  (window, scrolled) = each(((360, 640), 0.0), ((360, 640), to_the_end), ((430, 740), 100.0))
  tab = open_fullest_try(window)
  scroll_down(tab, scrolled)
  tab.click("Show their cards")
  room = tab.bounding_box(css(".room"))
  expect not tab.bounding_boxes(css(four_hands)).any(box => box.overlaps(room))
  expect room.height >= 368.0 and tab.bounding_box(css("aside")).y >= room.y + room.height
  hand = tab.bounding_box(css(".hand"))
  tab.click("Blue 1, green ink")
  tab.click("Hurry")
  expect tab.count(css(".hand li")) == 7 and tab.bounding_box(css(".hand")) == hand
}

test "at 1280 by 720, nothing is covered in the room that has shrunk for their cards" {
  set_time_limit(2m)
  window = (1280, 720)
  (deal, round) = each((1, 0), (4, 0), (4, 7))
  tab = open_in_window(after_deals(3, 4), window)
  try_again(tab, deal, round: round)
  tab.click("Show their cards")
  expect_clear_room(tab, window)
  if round == 0 {
    tab.click(css(".numbers button", text: "3"))
    expect_clear_room(tab, window)
    return
  }

  // Every seat has a card on the table before each round is gathered.
  for _ in 0..2 {
    tab.click(playable(tab)[0])
    expect becomes_true(10s, () => tab.count(css(".played li")) == 4)
    expect_clear_room(tab, window)
    wait_for_turn(tab)
    expect_clear_room(tab, window)
  }

  expect tab.is_visible(css(".result"))
}

test "the result is whole on a small phone" {
  set_time_limit(2m)
  tab = open_in_window(after_deals(3, 4), (320, 568))
  try_again(tab, 4, round: 8)
  play_rounds(tab, 1)
  expect tab.is_visible("Second try: −6. At the table: −6.") and hard_to_read(tab) == []
}

test "a double tap on the way back makes no real move, however far the page has been scrolled" {
  set_time_limit(2m)
  game = after_deals(3, 1)
  tab = open_in_window(game, (360, 640))
  next_deal = tab.bounding_box(css(".result .primary"))
  shows_cards = each(false, true)
  for above in [20.0, 0.0, -20.0, -40.0, -60.0] {
    try_again(tab, 1)
    if shows_cards { tab.click("Show their cards") }
    scroll_down(tab, next_deal.y - above)
    tab.point_at("Back to the afternoon", 10.0, 10.0)
    press_twice(tab)
    expect saved_game(tab) == game and tab.is_visible("Next deal")
  }
}

fn expect_clear_room(tab: BrowserTab, window: WindowSize) {
  if tab.is_visible("Hint") { tab.click("Hint") }
  expect hard_to_read(tab) == []
  expect out_of_view(tab, ".detour-bar, .their-cards, .room, .prompt", window) == []
}
