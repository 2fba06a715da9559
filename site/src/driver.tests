// Steps that the page tests share.
import json
import test_tabs { BrowserTab, becomes_true, css, open_blank_tab }
import ./journal { Journal }
import ./saves { store_text }

pub fn open_game(journal: Journal) -> BrowserTab { open_save(json.encode(journal)) }

pub fn open_save(text: Str) -> BrowserTab {
  tab = open_blank_tab()
  store_text(tab, text)
  tab.visit("/")
  tab
}

// samples.tests has the cards of this game.
pub fn open_sample() -> BrowserTab { open_game(Journal { seed: 3 }) }

pub fn predict(tab: BrowserTab, wins: Int) {
  tab.click(css(".numbers button", text: "{wins}"))
  tab.click("Predict")
}

pub fn bribe(tab: BrowserTab, color: Str) {
  tab.click("Bribe the cat")
  tab.click(css(".panes > .tint-{color}"))
}

pub fn status(tab: BrowserTab) -> Text { tab.texts(css(".prompt")).join("") }

// Returns the label of what `inner` selects in each of the siblings that `items` selects.
pub fn labels(tab: BrowserTab, items: Str, inner: Str = "") -> List<Text> {
  List.filled_by(
    tab.count(css(items)),
    at => tab.name_of(css("{items}:nth-of-type({at + 1}) {inner}")),
  )
}

pub fn held(tab: BrowserTab) -> List<Text> { labels(tab, ".hand li", inner: "button") }

pub fn playable(tab: BrowserTab) -> List<Text> { held(tab).filter(label => tab.is_enabled(label)) }

// Waits for the player's turn, or for the end of the deal.
pub fn wait_for_turn(tab: BrowserTab) {
  expect becomes_true(20s, () => tab.count(css(".your-turn, .result")) == 1)
}

pub fn play_rounds(tab: BrowserTab, count: Int) {
  for _ in 0..count {
    wait_for_turn(tab)
    tab.click(playable(tab)[0])
  }

  wait_for_turn(tab)
}

// Opens the look back at a deal, which is counted from 1, and steps to a round.
pub fn look_back(tab: BrowserTab, deal: Int, round: Int = 0) {
  tab.click("Look back at deal {deal}")
  for _ in 0..round { tab.click("Next") }
}

pub fn press_round(tab: BrowserTab, round: Int) { tab.click("Look back at round {round}") }

pub fn try_again(tab: BrowserTab, deal: Int, round: Int = 0) {
  look_back(tab, deal, round: round)
  tab.click("Try again from here")
}

// Returns each row of a table, with a space between its cells. That leaves out any row's button.
pub fn table_rows(tab: BrowserTab, table: Str) -> List<Text> {
  List.filled_by(tab.count(css("{table} tbody tr")), at => {
    tab.texts(css("{table} tbody tr:nth-of-type({at + 1}) td:nth-of-type(-n+5)")).join(" ")
  })
}

// These select parts of the schedule. Rounds count from 1, and seats from 0.
pub fn schedule_row(round: Int) -> Text { ".schedule tbody tr:nth-of-type({round})" }

// The first column has the round's number.
pub fn schedule_cell(round: Int, seat: Int) -> Text {
  "{schedule_row(round)} td:nth-of-type({seat + 2})"
}

// Returns the label of a card in a finished round, with its marks.
pub fn past_card(tab: BrowserTab, round: Int, seat: Int) -> Text {
  tab.name_of(css("{schedule_cell(round, seat)} .past"))
}
