import test_tabs { BrowserTab, css }
import ../driver { bribe, labels, open_game, playable, predict, table_rows, try_again }
import ../samples { after_deals, second_deal }

with test_tabs

fn hand_of(tab: BrowserTab, seat: Int) -> List<Text> {
  labels(tab, ".their-cards .seat-{seat} li", inner: "svg")
}

test "the switch shows what each rival has left, in their present light" {
  tab = open_game(second_deal())
  try_again(tab, 1, round: 2)
  expect tab.count(css(".open-hand")) == 0
  tab.click("Show their cards")
  expect tab.texts(css(".rival h2")) == ["Odile Emerald", "Barnaby Sapphire", "Wren Ruby"]
  expect hand_of(tab, 3) == ["Red 5, red ink", "Red 2, gold ink", "Gold 3, green ink"]
  expect hand_of(tab, 2)[2] == "Blue 1, green ink"
  bribe(tab, "blue")
  expect hand_of(tab, 2)[2] == "Green 1, green ink"
  tab.click("Gold 4, gold ink")
  tab.click("Hurry")
  expect tab.texts(css(".rival h2")) == ["Odile Amber", "Barnaby Emerald", "Wren Shade"]
  expect hand_of(tab, 1).size == 3
  tab.click("Show their cards")
  expect tab.count(css(".open-hand")) == 0
}

test "the switch is off as each try starts" {
  tab = open_game(second_deal())
  for goes_back in [false, true, false] {
    try_again(tab, 1, round: 2)
    expect not tab.is_checked("Show their cards") and tab.count(css(".open-hand")) == 0
    tab.click("Show their cards")
    if goes_back { tab.click("Back to the afternoon") }
  }
}

// Returns each hint of a try, and then every card that was played in it.
fn course_of_try(tab: BrowserTab, shows_cards: Bool) -> List<Text> {
  try_again(tab, 1)
  if shows_cards { tab.click("Show their cards") }
  var hints = List<Text>()
  for step in 0..=5 {
    tab.click("Hint")
    hints += tab.texts(css(".hint"))
    if step == 0 {
      predict(tab, 1)
    } else {
      tab.click(playable(tab).last() else panic("there's always a card to play"))
      tab.click("Hurry")
    }
  }

  hints + table_rows(tab, ".schedule") + tab.texts(css(".tally, .result li"))
}

test "the switch changes no hint, and no rival's choice" {
  set_time_limit(2m)
  tab = open_game(after_deals(3, 1))
  expect course_of_try(tab, true) == course_of_try(tab, false)
}
