import json
import random
import test_tabs { BrowserTab, css, open_tab, role, wait }
import ./driver {
  bribe, held, labels, open_game, open_sample, open_save, play_rounds, predict, status,
}
import ./journal { Journal }
import ./samples { Point, after_deals, played_on, rewound, sample_at }
import ./saves {
  WayToSave, damaged_save, expect_kept, has_only_the_save, never_allowed, not_saved, partly_lost,
  ready_for, save_by, saved_game, saved_text, set_aside, store_game, store_text, wholly_lost,
}

with test_tabs

fn notices(tab: BrowserTab) -> List<Text> { tab.texts(role(:alert)) }

// Returns the save of the sample's first three deals, less the card that was played at that turn.
fn without_card_at(turn: Point) -> Text {
  damaged_save(sample_at(turn), wrong: [], whole: after_deals(3, 3))
}

test "a save that has lost one of the player's cards goes on from just before it" {
  text = without_card_at(:your_turn(2))
  tab = open_save(text)
  expect tab.texts(css(".schedule .now")) == ["2"] and tab.is_visible("1:12 pm · Deal 1 of 4")
  expect labels(tab, ".played li", inner: "svg") == ["Red 3, gold ink"]
  expect tab.count(css(".played .seat-3 .led")) == 1
  expect held(tab)
    == ["Gold 4, gold ink", "Gold 2, green ink", "Gold 5, green ink", "Green 2, blue ink"]
  expect notices(tab) == [partly_lost]
  tab.click("Gold 4, gold ink")
  expect saved_game(tab) == sample_at(:odiles_turn(2)) and set_aside(tab) == text
  tab.reload()
  expect notices(tab) == []
}

test "a rival's move sets a damaged save aside, and the notice stays until it's dismissed" {
  text = without_card_at(:odiles_turn(1))
  tab = open_save(text)
  expect labels(tab, ".played li", inner: "svg") == ["Gold 2, red ink"]
  wait(1s)
  expect status(tab) == "Gold was led. Barnaby is thinking…" and set_aside(tab) == text
  wait(1m)
  expect notices(tab) == [partly_lost]
  was = (saved_game(tab), held(tab), status(tab))
  tab.click("Dismiss")
  expect notices(tab) == [] and (saved_game(tab), held(tab), status(tab)) == was
}

// A newer version of the page may have written it.
test "a save that can't be read gives a new game and a notice, and stays until the player moves" {
  (is_reloaded, predicted) = each((false, 2), (true, 0))
  tab = if is_reloaded { open_sample() } else { open_save("not a game") }
  if is_reloaded {
    store_text(tab, "not a game")
    tab.reload()
  }

  wait(1m)
  expect notices(tab) == [wholly_lost] and tab.is_visible("1:00 pm · Deal 1 of 4")
  expect saved_text(tab) == "not a game"
  predict(tab, predicted)
  expect set_aside(tab) == "not a game" and notices(tab) == [wholly_lost]
  play_rounds(tab, 1)
  expect held(tab).size == 4
}

test "a save can't be read without its skill, its moves or its last move, and is set aside" {
  set_time_limit(2m)
  whole = json.encode(after_deals(3, 4))
  text = each(
    whole.replace(`"gather"]`, `"gathfr"]`),
    whole.replace("moves", "movfs"),
    whole.replace("skill", "skilm"),
    Text(`{"seed":3,"skill":"sharp","moves":null}`),
    Text(`{"seed":3}`),
  )
  tab = open_save(text)
  wait(1m)
  expect notices(tab) == [wholly_lost] and tab.is_visible("1:00 pm · Deal 1 of 4")
  expect saved_text(tab) == text and set_aside(tab) is none
  predict(tab, 2)
  expect set_aside(tab) == text
}

test "a save with an empty list of moves is sound, and keeps its skill" {
  tab = open_save(`{"seed":3,"skill":"sharp","moves":[]}`)
  predict(tab, 2)
  expect notices(tab) == [] and set_aside(tab) is none
  expect saved_game(tab) == rewound(after_deals(3, 1, skill: :sharp), :your_turn(1))
}

test "a save with an unknown part is sound, and its text is kept as replaced" {
  text = `{"moves":[],"note":"x","skill":"sharp","seed":3}`
  tab = open_save(text)
  expect notices(tab) == [] and held(tab)[0] == "Gold 2, red ink"
  predict(tab, 2)
  expect saved_game(tab) == rewound(after_deals(3, 1, skill: :sharp), :your_turn(1))
    and set_aside(tab) is none
  expect tab.stored(:local, "afternoon.replaced") == text
}

test "a first visit or a sound save has no notice, and sets nothing aside" {
  is_first_visit = each(true, false)
  tab = if is_first_visit { open_tab("/") } else { open_game(after_deals(3, 3)) }
  if not is_first_visit { tab.press_in("Next deal", "enter") }
  predict(tab, 2)
  wait(1m)
  expect notices(tab) == [] and has_only_the_save(tab)
}

type Mishap = lost | doubled | swapped | replaced

fn after_mishap(take journal: Journal, mishap: Mishap, edit rng: random.Rng) -> Journal {
  (at, other) = (rng.below(journal.moves.size), rng.below(journal.moves.size))
  match mishap {
    :lost => _ = journal.moves.remove(at)
    :doubled => journal.moves.insert(at, copy journal.moves[at])
    :swapped => journal.moves.swap(at, other)
    :replaced => journal.moves[at] = copy journal.moves[other]
  }

  journal
}

// Makes the moves one at a time, as the players would have, until one is refused.
fn as_far_as_played(save: Journal) -> Journal {
  var played = Journal { ..save, moves: [] }
  for move in save.moves {
    if not played.record(move) { break }
  }

  played
}

test "any save opens to an unbroken beginning of its moves, with a notice if that isn't all" {
  set_time_limit(2m)
  mishap = Mishap.all[each(0..Mishap.all.size)]
  var rng = random.new(Int(mishap))
  whole = played_on(Journal { seed: 5, skill: :drowsy, moves: [:bribe(:amber)] }, 3)
  tab = open_sample()
  for _ in 0..8 {
    save = after_mishap(whole, mishap, edit rng)
    played = as_far_as_played(save)
    store_game(tab, played)
    expected = tab.texts(css(".clock, .plaque, .played li, .hand, td"))
    expect notices(tab) == []

    // The page may find the save as it opens, or hear of it while it shows another game.
    store_game(tab, Journal { seed: 3 })
    store_game(tab, save)
    if rng.chance(0.5) { tab.reload() }
    expect tab.texts(css(".clock, .plaque, .played li, .hand, td")) == expected
    if save != played {
      expect notices(tab) == [partly_lost]
      tab.click("Dismiss")
    }

    expect notices(tab) == []
  }
}

test "each new loss has a notice, though the last was dismissed, and the latest is set aside" {
  tab = open_save("not a game")
  for count in 1..=4 {
    tab.click("Dismiss")
    text = damaged_save(sample_at(:dealt), wrong: List.filled(count, never_allowed))
    store_text(tab, text)
    expect notices(tab) == [partly_lost]
    if count > 1 {
      predict(tab, 2)
      expect set_aside(tab) == text and saved_game(tab) == sample_at(:your_turn(1))
    }
  }
}

test "a tab that missed the damage tells of it at the next move, and doesn't lose the text" {
  // The first of these opens to the very game that the tab shows.
  text = damaged_save(sample_at(each(Point.dealt, Point.your_turn(1))))
  tab = open_game(sample_at(:dealt))
  store_text(tab, text, is_heard: false)
  predict(tab, 2)
  expect notices(tab) == [partly_lost] and saved_text(tab) == text
}

test "a tab whose save becomes unreadable loses nothing, and sets the text aside as it saves" {
  set_time_limit(2m)
  way = each(WayToSave.predict, WayToSave.play, WayToSave.start_over)
  tab = open_game(ready_for(way))
  store_text(tab, "not a game", is_heard: each(true, false))
  save_by(tab, way)
  expect set_aside(tab) == "not a game" and notices(tab) == []
  match way {
    :predict => expect saved_game(tab) == sample_at(:your_turn(1))
    :play => expect saved_game(tab) == sample_at(:odiles_turn(1))
    else => expect saved_game(tab).moves == []
  }

  expect_kept(tab)
}

test "every way to save sets a damaged text aside whole, and leaves a sound one" {
  set_time_limit(2m)
  way = WayToSave.all[each(0..WayToSave.all.size)]

  // The space would be lost if the text were read and written again.
  text = " {damaged_save(ready_for(way))}"
  tab = open_save(text)
  save_by(tab, way)
  expect set_aside(tab) == text and tab.is_visible("Dismiss")
  tab.reload()
  expect not tab.is_visible("Dismiss")
}

test "a save that's cut short anywhere has a notice, and is set aside" {
  whole = json.encode(sample_at(:your_turn(2)))
  text = whole.first_bytes(each(0, 1, whole.size / 2, whole.size - 1))
  tab = open_save(text)
  predict(tab, 2)
  expect notices(tab) == [wholly_lost] and set_aside(tab) == text
}

test "two tabs that mend one save both say so, and set aside only the damaged text" {
  text = without_card_at(:odiles_turn(1))
  first = open_save(text)
  second = open_tab("/")
  wait(1m)
  expect notices(first) == [partly_lost] and notices(second) == [partly_lost]
  expect set_aside(first) == text and saved_game(first) == sample_at(:your_turn(2))
}

test "with no room to set a damaged save aside, it stays where it is, and the game goes on" {
  text = without_card_at(:odiles_turn(1))
  tab = open_save(text)
  tab.set_storage_full(true)
  play_rounds(tab, 1)
  expect status(tab) == "You must follow blue. Barnaby’s 5 is winning."
  expect saved_text(tab) == text
  tab.set_storage_full(false)
  tab.click("Blue 2, blue ink")
  expect set_aside(tab) == text and saved_game(tab) == sample_at(:odiles_turn(3))
}

test "a damaged save that's too large to copy isn't saved over, though the game would fit" {
  set_time_limit(2m)
  text = each(without_card_at(:your_turn(2)), "not a game") + " ".repeat(3_000_000)
  tab = open_save(text)

  // Asking about layout moves the test to Chromium, whose storage holds about 5 MB.
  expect not tab.overflows_horizontally(css("html"))
  bribe(tab, "green")
  expect not tab.is_visible("Bribe the cat")
  expect tab.has_text(role(:alert), not_saved)
  expect saved_text(tab) == text and set_aside(tab) is none
}
