// What the real afternoon does while the player is on a detour.
import json
import test_tabs { BrowserTab, css, open_tab, role, wait }
import ./driver {
  held, labels, open_game, open_save, play_rounds, playable, press_round, status, wait_for_turn,
}
import ./journal { Journal }
import ./samples { after_deals, bribed_sample, sample_at, second_deal }
import ./saves { damaged_save, has_only_the_save, saved_game, saved_text, store_game, store_text }

with test_tabs

// Each test that calls this runs twice: with a look at the first deal, and with a try of it.
fn make_detour(tab: BrowserTab) {
  driver.look_back(tab, 1, round: 2)
  if each(false, true) {
    tab.click("Try again from here")
    tab.click("Show their cards")
  }

  expect shows_rivals_cards(tab)
}

fn shows_rivals_cards(tab: BrowserTab) -> Bool { tab.count(css(".open-hand li")) > 0 }

fn is_on_detour(tab: BrowserTab) -> Bool {
  tab.is_visible("Back to the afternoon") or shows_rivals_cards(tab)
}

test "the real afternoon waits, and resumes on going back or on a reload" {
  tab = open_game(second_deal())
  make_detour(tab)
  wait(1m)
  expect saved_game(tab) == second_deal() and has_only_the_save(tab)
  if each(true, false) { tab.click("Back to the afternoon") } else { tab.reload() }
  expect not is_on_detour(tab)
  wait_for_turn(tab)
  expect labels(tab, ".played li", inner: "svg")[0].ends_with(" 5, green ink")
  expect tab.count(css(".played .seat-1 .led")) == 1
  expect saved_game(tab) == sample_at(:your_turn(1), deal: 2)
}

test "going back shows the newest game, even one that this tab didn't hear of" {
  tab = open_game(second_deal())
  make_detour(tab)
  seen = tab.texts(css("main"))
  store_game(tab, after_deals(3, 3), is_heard: each(true, false))
  expect tab.texts(css("main")) == seen
  tab.click("Back to the afternoon")
  expect tab.is_visible("4:00 pm · Deal 3 of 4") and tab.is_visible("Next deal")
}

test "another tab plays on during a try, and neither disturbs the other" {
  set_time_limit(2m)
  first = open_game(sample_at(:your_turn(1), deal: 2))
  second = open_tab("/")
  driver.try_again(first, 1, round: 1)

  // The real rivals move while the try's are pausing.
  first.click("Gold 2, red ink")
  wait(300ms)
  second.click(playable(second)[0])
  wait(500ms)
  expect status(first) == "Gold was led. Barnaby is thinking…"
  wait_for_turn(first)
  seen = first.texts(css("main, .schedule"))
  play_rounds(second, 5)
  expect saved_game(first) == after_deals(3, 2) and first.texts(css("main, .schedule")) == seen
  first.click("Back to the afternoon")
  expect first.is_visible("3:00 pm · Deal 2 of 4") and first.is_visible("Next deal")

  driver.try_again(first, 1, round: 2)
  first.click("Show their cards")
  second.click("New afternoon")
  second.click("Deal the cards")
  expect not is_on_detour(first) and first.is_visible("Predict") and held(first) == held(second)
}

test "a try's pause doesn't end in a move of the real afternoon" {
  tab = open_game(second_deal())
  driver.try_again(tab, 1, round: 1)
  tab.click("Gold 2, red ink")
  wait(600ms)
  tab.click("Back to the afternoon")
  wait(1300ms)
  expect saved_game(tab) == second_deal()
  wait(200ms)
  expect saved_game(tab) == sample_at(:barnabys_turn(1), deal: 2)
}

test "a try's offer doesn't become a real one, even if the save goes back to that very turn" {
  tab = open_game(second_deal())
  driver.try_again(tab, 1, round: 2)
  tab.click("Bribe the cat")
  store_game(tab, sample_at(:your_turn(2)))
  expect not is_on_detour(tab) and not tab.is_visible("Keep my sardine")
}

test "a detour closes for good once its deal isn't a scored deal of the save" {
  set_time_limit(2m)
  tab = open_game(second_deal())
  make_detour(tab)
  save: Text? = each(
    some(json.encode(Journal { seed: 4 })),
    some(json.encode(after_deals(4, 2))),
    some(json.encode(Journal { seed: 3 })),
    some(json.encode(sample_at(:gathering(5)))),
    some(json.encode(bribed_sample())),
    some(damaged_save(sample_at(:gathering(4)), whole: second_deal())),
    none,
  )
  store_text(tab, save)
  expect not is_on_detour(tab) and tab.count(css(".room")) == 1
  store_game(tab, second_deal())
  expect not is_on_detour(tab)
}

test "damage that spares the deal leaves a detour open, and isn't saved over meanwhile" {
  tab = open_game(second_deal())
  make_detour(tab)
  (text, notices) =
    each((damaged_save(sample_at(:scored), whole: second_deal()), 1), (Text("not a game"), 0))
  store_text(tab, text)
  wait(1m)
  expect shows_rivals_cards(tab) and tab.count(role(:alert)) == notices
  expect saved_text(tab) == text
}

test "a tab that has fallen behind doesn't open a deal that's being played again" {
  tab = open_game(after_deals(3, 1))
  store_game(tab, sample_at(:your_turn(2)), is_heard: false)
  tab.click("Look back")
  expect not is_on_detour(tab) and tab.is_visible("1:12 pm · Deal 1 of 4")
}

test "in a tab that has fallen behind, a round only opens if it's the one that was pressed" {
  (newer, is_same_deal) = each(
    (after_deals(3, 2), true),
    (after_deals(4, 1), false),
    (bribed_sample(), false),
    (sample_at(:odiles_turn(4)), false),
  )
  tab = open_game(after_deals(3, 1))
  if each(false, true) { driver.try_again(tab, 1, round: 3) }
  store_game(tab, newer, is_heard: false)
  press_round(tab, 2)
  expect is_on_detour(tab) == is_same_deal and tab.is_visible("Round 2 of 5") == is_same_deal
  expect saved_text(tab) == json.encode(newer)
}

test "pressing a round doesn't save over a damaged text" {
  text = each(damaged_save(sample_at(:scored), whole: second_deal()), Text("not a game"))
  tab = open_game(after_deals(3, 1))
  store_text(tab, text, is_heard: each(true, false))
  press_round(tab, 2)
  wait(1m)
  expect tab.is_visible("Round 2 of 5") and saved_text(tab) == text
}

test "New afternoon warns of the real game, and ends the detour" {
  (game, is_unfinished) = each((after_deals(3, 1), true), (after_deals(3, 4), false))
  tab = open_game(game)
  make_detour(tab)
  tab.click("New afternoon")
  expect tab.is_visible("This ends the afternoon that you’re playing.") == is_unfinished
  tab.click("Cancel")
  expect is_on_detour(tab) and saved_game(tab) == game
  tab.click("New afternoon")
  tab.click("Deal the cards")
  expect not is_on_detour(tab) and saved_game(tab).moves == [] and tab.is_visible("Predict")
}

test "a deal that couldn't be saved can be looked at, and is still there afterward" {
  set_time_limit(2m)
  game = sample_at(:gathering(5))
  tab = open_save(each(json.encode(game), damaged_save(game, wrong: [:next_deal])))
  tab.set_storage_full(true)
  tab.click("Hurry")
  make_detour(tab)
  tab.click("Back to the afternoon")
  expect tab.is_visible("Next deal")
}

test "clicking at random on a detour never breaks the page" {
  set_time_limit(2m)
  tab = open_game(bribed_sample())
  make_detour(tab)
  for _ in 0..5 {
    tab.run_random_steps(10)
    wait(3s)
  }
}
