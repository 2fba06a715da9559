import test_tabs { BrowserTab, css, open_tab, role, wait }
import ./boxes
import ./driver { bribe, held, labels, open_game, open_save, playable, wait_for_turn }
import ./samples { eight_cards, sample_at }
import ./saves { damaged_save, not_saved, partly_lost, store_text }

with test_tabs

const must_follow_blue = "That card is gold in this light, and you must follow blue."

// It's the player's turn in round 3 of the sample. They hold gold 2, gold 5 and blue 2.
fn open_third_round() -> BrowserTab { open_game(sample_at(:your_turn(3))) }

// Returns each notice of a refused card, wherever on the page it is.
fn refusals(tab: BrowserTab) -> List<Text> {
  pieces = tab.screen().split_text("That card is").list()
  pieces[1..].map(piece => "That card is{piece.cut('.').0}.")
}

test "two refused cards give one notice, which goes when a card is played" {
  tab = open_third_round()
  tab.resize(360, 640)
  tab.press_in("Gold 2, green ink", "enter")
  tab.press_in("Gold 5, green ink", "enter")
  expect refusals(tab) == [must_follow_blue]
  tab.click("Bribe the cat")
  tab.click("Keep my sardine")
  tab.click("Blue 2, blue ink")
  expect refusals(tab) == []
}

test "a refusal is announced, and lasts five seconds from the last press" {
  tab = open_third_round()
  for card in ["Gold 2, green ink", "Gold 5, green ink"] {
    tab.press_in(card, "enter")
    wait(4s)
    expect tab.texts(role(:alert)) == [must_follow_blue]
  }

  wait(1s)
  expect refusals(tab) == []
}

fn color_of(label: Str) -> Text { label.cut(' ').0.lower_ascii() }

test "all through a deal, the one notice is of the last card pressed and the color that's led" {
  set_time_limit(2m)
  tab = open_game(eight_cards())
  var refused = 0
  for _ in 0..8 {
    wait_for_turn(tab)
    expect refusals(tab) == []
    for card in held(tab).filter(label => tab.is_disabled(label)) {
      tab.press_in(card, "enter")
      led = color_of(labels(tab, ".played li", inner: "svg")[0])
      expect refusals(tab)
        == ["That card is {color_of(card)} in this light, and you must follow {led}."]
      refused += 1
    }

    tab.click(playable(tab)[0])
    expect refusals(tab) == []
  }

  expect refused > 8
}

type Change = card | bribe | new_afternoon | other_tab | damaged_save

test "the notice of a refused card goes as soon as the game changes, however it does" {
  set_time_limit(2m)
  tab = open_third_round()
  tab.press_in("Gold 2, green ink", "enter")
  expect refusals(tab) == [must_follow_blue]
  match Change.all[each(0..Change.all.size)] {
    :card => tab.click("Blue 2, blue ink")
    :bribe => bribe(tab, "red")
    :new_afternoon => {
      tab.click("New afternoon")
      tab.click("Deal the cards")
    }
    :other_tab => open_tab("/").click("Blue 2, blue ink")
    :damaged_save => store_text(tab, damaged_save(sample_at(:dealt), wrong: [:gather]))
  }

  expect refusals(tab) == []
}

// Returns the notices whose words lie over a card, or over a button of the game.
fn in_the_way(tab: BrowserTab, notices: [Str]) -> List<Text> {
  needed = tab.bounding_boxes(css(".hand li, .played li, .room button, nav button"))
  var found = List<Text>()
  for notice in notices {
    boxes = tab.bounding_boxes(css("body *", text: notice))
    expect not boxes.is_empty()
    if boxes.any(box => needed.any(other => box.overlaps(other))) { found.push(notice) }
  }

  found
}

test "with every notice up at once, none covers a card or a button" {
  set_time_limit(2m)
  (width, height) = each((360, 640), (320, 568), (640, 360), (800, 1100), (1280, 680))
  for game in [sample_at(:your_turn(3)), eight_cards()] {
    tab = open_save(damaged_save(game, wrong: [:gather]))
    tab.set_reduced_motion(true)
    tab.resize(width, height)
    tab.set_storage_full(true)
    tab.click("Sound")
    tab.press_in(
      held(tab).first_where(card => color_of(card) == "gold") else panic("both hold gold"),
      "enter",
    )
    notices = [must_follow_blue, partly_lost, not_saved, "Dismiss"]
    expect in_the_way(tab, notices) == []

    // Pointing at a corner fails the test if anything is in front of it.
    tab.click("Bribe the cat")
    for button in ["footer button", ".tint-red", ".tint-gold", ".tint-green", ".tint-blue"] {
      target = css(".offer {button}:is(button)")
      box = tab.bounding_box(target)
      tab.point_at(target, 8.0, 8.0)
      tab.point_at(target, box.width - 8.0, box.height - 8.0)
    }

    tab.set_storage_full(false)
    tab.close()
  }
}

test "a rival's move that can't be saved is told of inside an open dialog, above its buttons" {
  tab = open_game(sample_at(:odiles_turn(1)))
  tab.set_reduced_motion(true)
  tab.resize(360, 640)
  tab.set_storage_full(true)
  tab.click(each("How to play", "New afternoon"))
  wait(1s)
  notice = tab.bounding_box(css("dialog .notice"))
  expect notice.y + notice.height <= tab.bounding_box(css("dialog footer")).y
}
