import test_tabs { BrowserTab, css, role }
import ../driver {
  labels, look_back, open_game, past_card, play_rounds, press_round, table_rows, try_again,
}
import ../rules/seats { you }
import ../samples { after_deals, bribed_sample, sample_at, second_deal }
import ../saves { saved_text }

with test_tabs

fn hand_of(tab: BrowserTab, seat: Seat) -> List<Text> {
  labels(tab, ".look .seat-{seat} li", inner: "svg")
}

fn lights(tab: BrowserTab) -> List<Text> { tab.texts(css(".look .light-name")) }

// Returns each marked card, with its owner and its mark.
fn marks(tab: BrowserTab) -> List<Text> {
  var found = List<Text>()
  for seat in all_seats {
    for at, card in hand_of(tab, seat) {
      for mark in tab.texts(css(".look .seat-{seat} li:nth-of-type({at + 1}) .mark")) {
        found.push("{words.name_of(seat)}: {card}: {mark}")
      }
    }
  }

  found
}

test "a look opens before the predictions, with the hands as they were dealt" {
  tab = open_game(after_deals(3, 1))
  tab.click("Look back")
  expect tab.texts(css(".step > *")) == ["Before predictions", "The hands as dealt. You will lead."]
  expect lights(tab) == ["Emerald", "Sapphire", "Ruby", "Amber"]
  expect hand_of(tab, 1) == [
    "Red 1, red ink", "Green 1, gold ink", "Blue 1, blue ink", "Blue 3, blue ink",
    "Blue 4, blue ink",
  ]
  expect tab.count(css(".face")) == 20 and marks(tab) == [] and tab.texts(css(".tally")) == []
}

test "a round shows every hand in its light, with its marks and the tallies after it" {
  tab = open_game(after_deals(3, 1))
  look_back(tab, 1, round: 2)
  expect lights(tab) == ["Amber", "Emerald", "Sapphire", "Ruby"]
  expect all_seats.map(seat => hand_of(tab, seat).join("; ")) == [
    "Gold 4, gold ink; Gold 2, green ink; Gold 5, green ink; Green 2, blue ink",
    "Green 1, gold ink; Blue 1, blue ink; Blue 3, blue ink; Blue 4, blue ink",
    "Red 3, red ink; Red 4, red ink; Blue 1, green ink; Blue 5, blue ink",
    "Red 5, red ink; Red 2, gold ink; Red 3, gold ink; Gold 3, green ink",
  ]
  expect marks(tab) == [
    "You: Gold 4, gold ink: Played",
    "Odile: Green 1, gold ink: Played",
    "Barnaby: Red 4, red ink: Won",
    "Barnaby: Blue 1, green ink: ×",
    "Barnaby: Blue 5, blue ink: ×",
    "Wren: Red 3, gold ink: Led",
  ]
  expect tab.texts(css(".tally")) == ["Won 0 of 2", "Won 0 of 0", "Won 1 of 2", "Won 1 of 2"]
  expect table_rows(tab, ".schedule")[1] == "2 Amber Emerald Sapphire Ruby"
}

test "a bribe is told of at its own step, and its shade doesn't reach back" {
  tab = open_game(bribed_sample())
  expect tab.texts(css(".result li")) == ["You −7", "Odile +5", "Barnaby −4", "Wren −2"]
  look_back(tab, 1, round: 1)
  expect lights(tab) == ["Emerald", "Sapphire", "Ruby", "Amber"] and tab.count(css(".bribed")) == 0
  tab.click("Next")
  expect tab.texts(css(".bribed")) == ["You bribed the cat for Sapphire."]
  expect lights(tab) == ["Amber", "Emerald", "Shade", "Ruby"]
  tab.click("Next")
  expect lights(tab)[3] == "Shade" and tab.count(css(".bribed, .seat-3 .barred")) == 0
  expect hand_of(tab, 3) == ["Red 5, red ink", "Gold 2, gold ink", "Green 3, green ink"]
}

test "each step is announced, and the steps stop at both ends" {
  tab = open_game(after_deals(3, 1))
  look_back(tab, 1)
  expect tab.is_focused(css(".step")) and tab.is_disabled("Previous")
  tab.press_in("Previous", "enter")
  expect tab.has_text(role(:status), "Before predictions")
  for _ in 0..6 { tab.press_in("Next", "enter") }
  expect tab.texts(css("[role=status].step > *"))
    == ["Round 5 of 5", "Wren led. Wren wins with the gold 2."]
  expect tab.is_disabled("Next") and tab.is_focused("Next")
  expect tab.texts(css(".tally")) == ["Won 0 of 2", "Won 0 of 0", "Won 2 of 2", "Won 3, 1 over"]
  expect tab.texts(css(".tally.gain")) == ["Won 0 of 0", "Won 2 of 2"]
  expect tab.texts(css(".tally.loss")) == ["Won 3, 1 over"]
  tab.click("Previous")
  expect tab.is_visible("Round 4 of 5")
}

test "the arrow keys step wherever the focus is, but not behind a dialog or with Alt" {
  tab = open_game(after_deals(3, 1))
  tab.press_in("Look back", "enter")
  for key in ["left", "right", "right", "alt+right"] { tab.press(key) }
  expect tab.is_visible("Round 2 of 5")
  tab.click("How to play")
  tab.press("right")
  tab.press("escape")
  tab.press("left")
  expect tab.is_visible("Round 1 of 5")
  tab.click("Back to the afternoon")
  tab.press("right")
  expect tab.count(css(".look")) == 0
}

fn offered(tab: BrowserTab) -> List<Int> {
  [1, 2, 3, 4].filter(deal => tab.is_visible("Look back at deal {deal}"))
}

test "just the scored deals have Look back in their rows" {
  (game, deals) = each((sample_at(:gathering(5)), 0), (second_deal(), 1), (after_deals(3, 4), 4))
  tab = open_game(game)
  expect offered(tab) == [1, 2, 3, 4][..deals]
  for deal in offered(tab) {
    tab.click(css(".scores tbody tr:nth-of-type({deal}) button"))
    expect tab.is_visible("Looking back at deal {deal}") and hand_of(tab, 2).size == 4 + deal
    tab.click("Next")
  }
}

test "the panel that ends a deal or an afternoon looks back at the last deal" {
  deals = each(2, 4)
  tab = open_game(after_deals(3, deals))
  tab.click("Look back")
  expect tab.is_visible("Looking back at deal {deals}")
  tab.click("Back to the afternoon")
  expect tab.count(css(".result")) == 1 and tab.count(css(".open-hand")) == 0
  expect tab.is_focused(if deals == 4 { css(".room") } else { "Next deal" })
}

test "pressing a round opens the usual look at it, and leaves the save as it was" {
  tab = open_game(after_deals(3, 1))
  text = saved_text(tab)
  press_round(tab, 4)
  expect tab.texts(css(".step > *")) == ["Round 4 of 5", "Barnaby led. Wren wins with the gold 5."]
  expect lights(tab)[0] == "Sapphire"
  expect hand_of(tab, 0) == ["Blue 2, green ink", "Blue 5, green ink"]
  expect marks(tab) == [
    "You: Blue 2, green ink: Played",
    "Odile: Blue 3, blue ink: Played",
    "Barnaby: Gold 1, green ink: Led",
    "Wren: Gold 5, red ink: Won",
    "Wren: Green 2, gold ink: ×",
  ]
  tab.click("Previous")
  expect tab.is_visible("Round 3 of 5")
  tab.click("Back to the afternoon")
  expect tab.is_visible("Next deal") and saved_text(tab) == text
  tab.click("Look back")
  expect tab.is_visible("Before predictions")
}

test "pressing rounds jumps either way, and each has the light that it was played in" {
  set_time_limit(2m)
  tab = open_game(bribed_sample())
  press_round(tab, 2)
  expect tab.texts(css(".bribed")) == ["You bribed the cat for Sapphire."]
  expect lights(tab) == ["Amber", "Emerald", "Shade", "Ruby"]
  press_round(tab, 4)
  expect lights(tab)[0] == "Shade"
    and hand_of(tab, 0) == ["Green 2, green ink", "Green 5, green ink"]
  expect tab.texts(css(".step p")) == ["Barnaby led. Barnaby wins with the gold 1."]
  press_round(tab, 1)
  expect tab.is_visible("Round 1 of 5")
  expect not tab.screen().contains("bribed")
    and lights(tab) == ["Emerald", "Sapphire", "Ruby", "Amber"]
  expect table_rows(tab, ".schedule").all(row => not row.contains("Shade"))
}

fn tab_to(tab: BrowserTab, label: Str, key: Str) {
  for _ in 0..30 {
    if tab.is_focused(label) { return }
    tab.press(key)
  }

  panic("the keyboard can't reach that control")
}

test "the keyboard alone opens a round of the deal that's being looked at, and it's announced" {
  set_time_limit(2m)
  tab = open_game(after_deals(3, 4))
  tab_to(tab, "Look back at deal 2", "tab")
  tab.press("enter")
  expect tab.is_visible("Before predictions")
  tab_to(tab, "Look back at round 5", "tab")
  tab.press(each("enter", "space"))
  expect tab.is_visible("Looking back at deal 2") and tab.is_focused(css("[role=status].step"))
  expect tab.texts(css(".step > *")) == ["Round 5 of 6", "Wren led. Wren wins with the gold 4."]
  expect marks(tab).has("Wren: Gold 4, gold ink: Led, won")
  tab.press("right")
  expect tab.is_visible("Round 6 of 6")
}

test "pressing a round of a try ends the try, and shows that round as it went at the table" {
  set_time_limit(2m)
  tab = open_game(after_deals(3, 4))
  text = saved_text(tab)
  try_again(tab, 1, round: 1)
  expect tab.count(css(".schedule button")) == 0
  tab.click("Green 2, green ink")
  play_rounds(tab, 4)
  expect tab.is_visible("Second try: +15. At the table: −4.")
  expect past_card(tab, 1, you) == "Green 2, green ink, led, won"
  press_round(tab, 1)
  expect not tab.screen().contains("Second try") and tab.is_visible("Round 1 of 5")
  expect marks(tab).has("You: Gold 2, red ink: Led")
    and marks(tab).has("Wren: Gold 5, gold ink: Won")
  expect saved_text(tab) == text
}
