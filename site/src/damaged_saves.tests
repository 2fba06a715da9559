import json
import test_tabs { BrowserTab, css, open_tab, role, wait }
import ./driver { after_deals, held, labels, open_game, open_save, predict, saved_game, status }

with test_tabs

const partly_lost =
  "Part of your saved afternoon was damaged, so it goes on from the last good move."

const wholly_lost = "Your saved afternoon couldn't be read, so this is a new one."

fn notices(tab: BrowserTab) -> List<Text> { tab.texts(role(:alert)) }

fn set_aside(tab: BrowserTab) -> Text? { tab.stored(:local, "afternoon.unread") }

// Returns the save of the sample's first three deals, less one move.
fn save_without(position: Size) -> Text {
  var journal = after_deals(3, 3)
  expect journal.moves.size == 95
  _ = journal.moves.remove(position)
  json.encode(journal)
}

test "a save that has lost one of the player's cards goes on from just before it" {
  text = save_without(7)
  tab = open_save(text)
  expect tab.texts(css(".schedule .now")) == ["2"] and tab.is_visible("1:12 pm · Deal 1 of 4")
  expect labels(tab, ".played li", inner: "svg") == ["Red 3, gold ink"]
  expect tab.count(css(".played .seat-3 .led")) == 1
  expect held(tab)
    == ["Gold 4, gold ink", "Gold 2, green ink", "Gold 5, green ink", "Green 2, blue ink"]
  expect notices(tab) == [partly_lost]
  tab.click("Gold 4, gold ink")
  expect saved_game(tab).moves.size == 8 and set_aside(tab) == text
  tab.reload()
  expect notices(tab) == []
}

test "a rival's move sets a damaged save aside, and the notice stays until it's dismissed" {
  text = save_without(2)
  tab = open_save(text)
  expect labels(tab, ".played li", inner: "svg") == ["Gold 2, red ink"]
  wait(1s)
  expect status(tab) == "Gold was led. Barnaby is thinking…" and set_aside(tab) == text
  wait(1m)
  expect notices(tab) == [partly_lost]
  was = (saved_game(tab), held(tab), status(tab))
  tab.click("Dismiss")
  expect notices(tab) == [] and (saved_game(tab), held(tab), status(tab)) == was
}

test "the page says when a save can't be read" {
  tab = open_save("not a game")
  wait(1m)
  expect notices(tab) == [wholly_lost] and tab.is_visible("1:00 pm · Deal 1 of 4")
  expect tab.stored(:local, "afternoon") == "not a game"
  predict(tab, 2)
  expect set_aside(tab) == "not a game" and notices(tab) == [wholly_lost]
}

test "a first visit or a sound save has no notice, and sets nothing aside" {
  is_first_visit = each(true, false)
  tab = if is_first_visit { open_tab("/") } else { open_game(after_deals(3, 3)) }
  if not is_first_visit { tab.press_in("Next deal", "enter") }
  predict(tab, 2)
  wait(1m)
  expect notices(tab) == [] and tab.stored_keys(:local) == ["afternoon"]
}
