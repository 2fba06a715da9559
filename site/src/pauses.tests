// Outside a look, the game never stands still unless it's waiting for the player.
import json
import test_tabs { becomes_true, role, wait }
import ./driver { open_sample, predict, status, wait_for_turn }
import ./journal { Journal }
import ./samples { Point, after_deals, rewound }
import ./saves { damaged_save, partly_lost, saved_game, set_aside, store_text }

with test_tabs

test "a rival follows in 0.7 seconds, a round is gathered in 1.8, and its winner leads in 1.4" {
  tab = open_sample()
  predict(tab, 2)
  tab.click("Gold 2, red ink")
  for (pause, prompt) in [
    (700ms, "Gold was led. Odile is thinking…"),
    (700ms, "Gold was led. Barnaby is thinking…"),
    (700ms, "Gold was led. Wren is thinking…"),
    (1800ms, "Wren wins with the gold 5."),
    (1400ms, "Wren is choosing a lead…"),
  ] {
    wait(pause - 10ms)
    expect status(tab) == prompt
    wait(10ms)
    expect status(tab) != prompt
  }

  expect status(tab) == "You have no red in this light, so throw away any card."
}

test "the rivals play on after a tab finds a refused move that it hadn't heard of" {
  tab = open_sample()
  predict(tab, 2)
  tab.click("Gold 2, red ink")
  game = saved_game(tab)
  text = damaged_save(game, wrong: [game.moves.last() else panic("a card has been led")])
  store_text(tab, text, is_heard: false)
  expect becomes_true(
    20s,
    () => status(tab) == "You have no red in this light, so throw away any card.",
  )
  expect tab.texts(role(:alert)) == [partly_lost]
  expect set_aside(tab) == text
}

type Surprise =
  | refused_move
  | mended
  | unreadable
  | same_game
  | move_ahead
  | move_behind
  | other_game

fn save_before(surprise: Surprise, shown: Journal) -> Text {
  if surprise == :mended { damaged_save(shown, wrong: [:next_deal]) } else { json.encode(shown) }
}

fn save_after(surprise: Surprise, whole: Journal, count: Size) -> Text {
  shown = whole.first(count)
  match surprise {
    :refused_move => damaged_save(shown, wrong: [:next_deal, :gather])
    :mended => json.encode(shown)
    :unreadable => "not a game"
    :same_game => " {json.encode(shown)}"
    :move_ahead => json.encode(whole.first(count + 1))
    :move_behind => json.encode(whole.first(count - 1))
    :other_game => json.encode(rewound(after_deals(4, 1), :odiles_turn(1)))
  }
}

test "whatever a tab finds in the save during a pause, the game goes on to the player's turn" {
  set_time_limit(2m)
  surprise = Surprise.all[each(0..Surprise.all.size)]
  whole = after_deals(3, 1)
  tab = open_sample()

  // These are the pauses before a rival's card, before a round is gathered, and before a lead.
  for point in [Point.barnabys_turn(1), Point.gathering(1), Point.wrens_turn(2)] {
    count = rewound(whole, point).moves.size
    for (is_hurried, is_full) in [(false, false), (true, false), (false, true)] {
      store_text(tab, save_before(surprise, whole.first(count)))
      tab.reload()
      store_text(tab, save_after(surprise, whole, count), is_heard: false)
      tab.set_storage_full(is_full)
      if is_hurried { tab.click("Hurry") }
      wait_for_turn(tab)
      tab.set_storage_full(false)
    }
  }
}
