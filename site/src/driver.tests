// Steps that the page tests share.
import json
import test_tabs { BrowserTab, becomes_true, css, open_blank_tab }
import ./journal { Journal }
import ./rivals/strategy { Skill }

pub fn open_game(journal: Journal) -> BrowserTab { open_save(json.encode(journal)) }

pub fn open_save(text: Str) -> BrowserTab {
  tab = open_blank_tab()
  tab.store(:local, "afternoon", text)
  tab.visit("/")
  tab
}

pub fn saved_game(tab: BrowserTab) -> Journal {
  json.decode<Journal>(tab.stored(:local, "afternoon") else panic("nothing has been saved"))
}

// The player leads the first deal from red2, gold4, green2, green5 and blue2, and sits under
// emerald, amber, ruby, sapphire and emerald. If they predict 2, the rivals predict 0, 2 and 2. If
// they then play the first card that they may, these are the inks and ranks of each round.
//
//     You     Odile  Barnaby  Wren    Led by   Won by
//     red2    red1   green4   gold5   You      Wren
//     gold4   gold1  red4     gold3   Wren     Barnaby
//     blue2   blue1  blue5    green3  Barnaby  Barnaby
//     green2  blue3  green1   red5    Barnaby  Wren
//     green5  blue4  red3     gold2   Wren     Wren
pub fn open_sample() -> BrowserTab { open_game(Journal { seed: 3 }) }

pub fn predict(tab: BrowserTab, wins: Int) {
  tab.click(css(".numbers button", text: "{wins}"))
  tab.click("Predict")
}

pub fn bribe(tab: BrowserTab, color: Str) {
  tab.click("Bribe the cat")
  tab.click(css(".panes > .tint-{color}"))
}

pub fn status(tab: BrowserTab) -> Text { tab.texts(css(".prompt")).join("") }

// Returns the label of what `inner` selects in each of the siblings that `items` selects.
pub fn labels(tab: BrowserTab, items: Str, inner: Str = "") -> List<Text> {
  List.filled_by(
    tab.count(css(items)),
    at => tab.name_of(css("{items}:nth-of-type({at + 1}) {inner}")),
  )
}

pub fn held(tab: BrowserTab) -> List<Text> { labels(tab, ".hand li", inner: "button") }

pub fn playable(tab: BrowserTab) -> List<Text> { held(tab).filter(label => tab.is_enabled(label)) }

// Waits for the player's turn, or for the end of the deal.
pub fn wait_for_turn(tab: BrowserTab) {
  expect becomes_true(20s, () => tab.count(css(".your-turn, .result")) == 1)
}

pub fn play_rounds(tab: BrowserTab, count: Int) {
  for _ in 0..count {
    wait_for_turn(tab)
    tab.click(playable(tab)[0])
  }

  wait_for_turn(tab)
}

// Opens the look back at a deal, which is counted from 1, and steps to a round.
pub fn look_back(tab: BrowserTab, deal: Int, round: Int = 0) {
  tab.click("Look back at deal {deal}")
  for _ in 0..round { tab.click("Next") }
}

pub fn press_round(tab: BrowserTab, round: Int) { tab.click("Look back at round {round}") }

pub fn try_again(tab: BrowserTab, deal: Int, round: Int = 0) {
  look_back(tab, deal, round: round)
  tab.click("Try again from here")
}

// Returns each row of a table, with a space between its cells. That leaves out any row's button.
pub fn table_rows(tab: BrowserTab, table: Str) -> List<Text> {
  List.filled_by(tab.count(css("{table} tbody tr")), at => {
    tab.texts(css("{table} tbody tr:nth-of-type({at + 1}) td:nth-of-type(-n+5)")).join(" ")
  })
}

pub fn after_deals(seed: u32, count: Int, skill: Skill = :attentive) -> Journal {
  played_on(Journal { seed, skill }, count)
}

// Plays on without the page, as the player does in the sample, until so many deals are scored.
pub fn played_on(take journal: Journal, count: Int, predicted: Size = 2) -> Journal {
  while journal.replay().results().size < count {
    deal = journal.replay().deal
    move = journal.automatic_move() else match deal.stage() {
      :predicting => journal.predictions_with(predicted)
      :playing(seat) => :play(seat, deal.choices(seat)[0])
      else => :next_deal
    }

    expect journal.record(move)
  }

  journal
}

// Returns the sample game, so many moves into its first deal.
pub fn sample_after(move_count: Size) -> Journal {
  Journal { seed: 3, moves: after_deals(3, 1).moves[..move_count] }
}

// Returns the sample's first deal, with a bribe for Sapphire at the player's turn in round 2.
pub fn bribed_sample() -> Journal {
  played_on(Journal { seed: 3, moves: sample_after(7).moves + [:bribe(:sapphire)] }, 1)
}

// Returns the sample just after the predictions of its second deal, when Odile is to lead.
pub fn second_deal() -> Journal { after_deals(3, 2).first(28) }

// Returns the player's first turn in a last deal. Wren has led blue 7, and they hold these inks and
// ranks under Ruby: red2, red6, red7, green1, green4, blue4, blue7 and blue8.
pub fn eight_cards() -> Journal { Journal { seed: 41, moves: after_deals(41, 4).moves[..98] } }
