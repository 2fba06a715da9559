import test_tabs { css }
import ../driver { open_game, open_sample }
import ../journal { Journal }
import ../rules/seats { you }
import ../samples { after_deals, played_on, sample_at }

with test_tabs

test "a prediction has to be chosen, and says what it's worth" {
  tab = open_sample()
  expect tab.texts(css(".numbers button")) == ["0", "1", "2", "3", "4", "5"]
  expect tab.is_disabled("Predict")
  tab.click("3")
  expect tab.is_visible("Gain 20 if you’re right, or lose 2 for each win you’re off.")
}

test "after a bribe, a true prediction is said to gain 3 points less" {
  tab = open_game(Journal { seed: 3, moves: [:bribe(:ruby)] })
  tab.click("3")
  expect tab.has_text(css(".stakes"), "Gain 17 if you’re right")
}

test "a prediction can't be changed once it's made" {
  var game = sample_at(:your_turn(3))
  tab = open_game(game)
  expect tab.texts(css(".seat-0 .tally")) == ["Won 0 of 2"]
  expect tab.count(css(".numbers button")) == 0 and not tab.is_visible("Predict")
  expect not game.record(:predict([0, 0, 2, 2]))
}

// The first number is the gain, the second is the loss for each miss, and any others are lost once.
fn promised_points(promise: Str, off_by: Int) -> Int {
  numbers = promise.split(' ').list().filter_map(word => word.to_int())
  if off_by == 0 { numbers[0] } else { -numbers[1] * off_by - numbers[2..].sum() }
}

test "a deal changes the player's total by just what the page promised" {
  var begun = after_deals(3, each(0, 3), skill: :drowsy)
  _ = begun.record(:next_deal)
  if each(false, true) { expect begun.record(:bribe(:ruby)) }
  before = begun.replay()
  tab = open_game(begun)
  var was_ever_right = false
  for predicted in 0..=before.deal.board.rounds {
    tab.click(css(".numbers button", text: "{predicted}"))
    after = played_on(begun, before.deal_number() + 1, predicted: predicted).replay()
    off_by = (after.deal.board.wins(you) - predicted).abs()
    expect after.totals()[you] - before.totals()[you]
      == promised_points(tab.texts(css(".stakes"))[0], off_by)
    if off_by == 0 { was_ever_right = true }
  }

  expect was_ever_right
}
