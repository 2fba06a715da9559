import random
import test_tabs { css, wait }
import ./driver { open_game, open_sample, playable, predict, wait_for_turn }
import ./referee
import ./samples { after_deals }

with test_tabs

test "clicking at random never breaks the page" {
  set_time_limit(2m)
  tab = open_sample()
  for _ in 0..10 {
    tab.run_random_steps(10)
    wait(5s)
  }
}

test "each deal is played by the table and the schedule that the page shows" {
  set_time_limit(2m)

  // In the second deal the player is last to play, so the cat has to wait a round for Wren's pane.
  (number, predicted, bribe_round, bribed_seat) =
    each((0, 0, 1, 1), (1, 1, 0, 3), (2, 3, 2, 0), (3, 8, 1, 2))
  rounds = 5 + number
  var rng = random.new(number)
  tab = open_game(after_deals(11, number))
  if number > 0 { tab.click("Next deal") }
  expect tab.texts(css(".numbers button")) == List.filled_by(rounds + 1, wins => "{wins}")
  predict(tab, predicted)
  predictions = tab.texts(css(".tally")).filter_map(it => it.strip_prefix("Won 0 of ")?.to_int())
  expect predictions[0] == predicted
  for round in 0..rounds {
    wait_for_turn(tab)
    if round == bribe_round {
      pane = tab.texts(css(".player .light-name"))[bribed_seat]
      tab.click("Bribe the cat")
      tab.click(css(".panes .light-name", text: pane))
    }

    referee.check_turn(tab, round)
    card = rng.choice(playable(tab)) else panic("there's always a card to play")
    tab.click(card)
    expect tab.name_of(css(".played .seat-0 svg")) == card
  }

  wait_for_turn(tab)
  wins = referee.check_winners(tab, rounds, number)
  tallies = tab.texts(css(".tally"))
  for seat in 0..4 {
    (won, over) = (wins[seat], wins[seat] - predictions[seat])
    expect tallies[seat]
      == (if over > 0 { "Won {won}, {over} over" } else { "Won {won} of {predictions[seat]}" })
  }
}

test "a new deal looks the same whatever the rivals hold" {
  // These seeds give the player the same hand, under the same schedule.
  (first, second) = (Journal { seed: 247 }, Journal { seed: 447 })
  for seat in 1..4 {
    expect first.replay().deal.hands[seat] != second.replay().deal.hands[seat]
  }

  seen = open_game(first).screen()
  expect open_game(second).screen() == seen
  expect open_sample().screen() != seen
}
