import test_tabs { BrowserTab, css }
import ./driver { open_game, sample_after }

with test_tabs

const must_follow_blue = "That card is gold in this light, and you must follow blue."

// It's the player's turn in round 3 of the sample. They hold gold 2, gold 5 and blue 2.
fn open_third_round() -> BrowserTab { open_game(sample_after(13)) }

// Returns each notice of a refused card, wherever on the page it is.
fn refusals(tab: BrowserTab) -> List<Text> {
  pieces = tab.screen().split_text("That card is").list()
  pieces[1..].map(piece => "That card is{piece.cut('.').0}.")
}

test "two refused cards give one notice, which goes when a card is played" {
  tab = open_third_round()
  tab.resize(360, 640)
  tab.press_in("Gold 2, green ink", "enter")
  tab.press_in("Gold 5, green ink", "enter")
  expect refusals(tab) == [must_follow_blue]
  tab.click("Bribe the cat")
  tab.click("Keep my sardine")
  tab.click("Blue 2, blue ink")
  expect refusals(tab) == []
}
