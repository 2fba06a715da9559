import test_tabs { BrowserTab, becomes_true, css, role, wait }
import ./driver {
  bribe, held, labels, open_game, past_card, play_rounds, playable, predict, press_round,
  schedule_cell, status, table_rows, try_again,
}
import ./rules/seats { all_seats, you }
import ./samples { after_deals, bribed_sample, sample_at, second_deal }
import ./saves { saved_game, saved_text, store_game }

with test_tabs

// Plays the first card that may be played, so many times, and hurries the rivals.
fn hurry_through(tab: BrowserTab, rounds: Int) {
  for _ in 0..rounds {
    if tab.is_visible("Hurry") { tab.click("Hurry") }
    tab.click(playable(tab)[0])
  }

  tab.click("Hurry")
}

fn headline(tab: BrowserTab) -> Text { tab.texts(css(".result h2")).join("") }

fn past_rounds(tab: BrowserTab) -> List<Text> {
  [1, 2, 3, 4, 5, 6, 7].flat_map(round => all_seats.map(seat => past_card(tab, round, seat)))
}

test "another lead gives another result, and the real deal stays as it was" {
  set_time_limit(2m)
  tab = open_game(after_deals(3, 1))
  (text, scores) = (saved_text(tab), table_rows(tab, ".scores"))
  try_again(tab, 1, round: 1)
  expect tab.is_focused(css("p", text: "Second try: this doesn't count"))
  expect table_rows(tab, ".schedule")[0] == "1 Emerald Sapphire Ruby Amber"
  tab.click("Green 2, green ink")
  play_rounds(tab, 4)
  expect [1, 2, 3, 4, 5].filter(round => tab.count(css("{schedule_cell(round, you)} .won")) == 1)
    == [1, 3]

  expect tab.texts(css(".result li")) == ["You +15", "Odile +5", "Barnaby −2", "Wren −4"]
  expect headline(tab) == "Second try: +15. At the table: −4."
  wait(1m)
  expect tab.texts(css(".result button")) == ["Look back"]
  expect saved_text(tab) == text and table_rows(tab, ".scores") == scores

  tab.click("Look back")
  tab.click("Next")
  expect tab.name_of(css(".look .seat-0 .chosen svg")) == "Gold 2, red ink"
  tab.click("Previous")
  tab.click("Try again from here")
  predict(tab, 0)
  hurry_through(tab, 5)
  expect headline(tab) == "Second try: +5. At the table: −4."
  expect saved_text(tab) == text
}

test "an earlier bribe stays and is paid for, and one at that step is undone" {
  (round, is_asleep, ending) = each(
    (3, true, "Second try: −7. At the table: −7."),
    (2, false, "Second try: −4. At the table: −7."),
  )
  tab = open_game(bribed_sample())
  try_again(tab, 1, round: round)
  expect tab.is_visible(role(:img, "The cat is asleep on sapphire")) == is_asleep
  expect tab.is_visible("Bribe the cat") == not is_asleep
  hurry_through(tab, 6 - round)
  expect headline(tab) == ending
}

test "the hint and the cat are there in a try, as they were at the table" {
  tab = open_game(second_deal())
  try_again(tab, 1)
  tab.click("Hint")
  expect tab.texts(css(".hint")) == ["Try predicting 1."]
  try_again(tab, 1, round: 2)
  bribe(tab, "blue")
  hurry_through(tab, 4)
  expect tab.texts(css(".result li")) == ["You −7", "Odile +5", "Barnaby −4", "Wren −2"]
  expect headline(tab) == "Second try: −7. At the table: −4."
  expect saved_game(tab) == second_deal()
}

test "repeating the player's moves repeats the rivals', in a deal that isn't the latest" {
  set_time_limit(2m)
  tab = open_game(after_deals(3, 3))
  at_table = past_rounds(tab)
  store_game(tab, after_deals(3, 4))
  try_again(tab, 3)
  predict(tab, 2)
  hurry_through(tab, 7)
  expect past_rounds(tab) == at_table
  expect tab.texts(css(".result li")) == ["You −4", "Odile −2", "Barnaby +15", "Wren +20"]
  expect table_rows(tab, ".scores")[4] == "Total −18 6 22 34"
}

test "the earlier of two equal cards wins, in a look and in a try of that round" {
  set_time_limit(2m)
  tab = open_game(after_deals(3, 3))
  text = saved_text(tab)
  press_round(tab, 6)
  expect tab.texts(css(".step p")) == ["Wren led. Wren wins with the earlier blue 6."]
  expect tab.name_of(css(".look .seat-3 .chosen svg")) == "Blue 6, green ink"
  expect tab.name_of(css(".look .seat-0 .chosen svg")) == "Blue 6, blue ink"
  expect tab.texts(css(".look :is(.seat-0, .seat-3) .chosen .mark")) == ["Played", "Led, won"]
  tab.click("Try again from here")
  tab.click("Blue 6, blue ink")
  expect becomes_true(5s, () => tab.count(css(".played li")) == 4)
  expect status(tab) == "Wren wins with the earlier blue 6."
  expect tab.name_of(css(".played .best.seat-3 svg")) == "Blue 6, green ink"
  expect saved_text(tab) == text
}

test "a try of the last deal names no winner of the afternoon" {
  set_time_limit(2m)
  tab = open_game(after_deals(3, 4))
  expect tab.screen().contains("wins the afternoon")
  try_again(tab, 4)
  predict(tab, 2)
  hurry_through(tab, 8)
  expect headline(tab) == "Second try: −6. At the table: −6."
  expect not tab.screen().contains("wins the afternoon")
  expect tab.texts(css(".result button")) == ["Look back"]
}

test "Hurry reaches the same turn in a try, and saves nothing" {
  tab = open_game(second_deal())
  try_again(tab, 1, round: 1)
  tab.click("Gold 2, red ink")
  tab.click("Hurry")
  expect labels(tab, ".played li", inner: "svg") == ["Red 3, gold ink"] and held(tab).size == 4
  expect tab.count(css(".your-turn")) == 1 and not tab.is_visible("Hurry")
  expect saved_game(tab) == second_deal()
}

test "a try refuses the next deal, which the rules would allow" {
  past = PastDeal.find(second_deal(), 0) else panic("the first deal has been scored")
  var attempt = SecondTry(past, 5)
  for move in past.journal.moves[attempt.journal.moves.size..] { expect attempt.record(move) }
  expect not attempt.record(:next_deal) and attempt.journal == sample_at(:scored)
}
