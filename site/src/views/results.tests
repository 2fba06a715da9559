import test_tabs { css }
import ../driver { held, open_game, open_sample, play_rounds, predict, status, table_rows }
import ../rivals/strategy { Skill }
import ../samples { after_deals }
import ../saves { saved_game }

with test_tabs

test "a deal is scored when its last round ends" {
  tab = open_sample()
  predict(tab, 2)
  play_rounds(tab, 4)
  expect table_rows(tab, ".scores")[4] == "Total 0 0 0 0"
  play_rounds(tab, 1)
  expect tab.is_visible("That’s 2 wins short") and status(tab) == "You predicted 2 and won 0."
  expect tab.texts(css(".result li")) == ["You −4", "Odile +5", "Barnaby +15", "Wren −2"]
  expect table_rows(tab, ".scores")[..2]
    == ["1 o’clock −4 0/2 +5 0/0 +15 2/2 −2 3/2", "2 o’clock · · · ·"]
}

test "the next deal has a card more and the next leader, and needs its own prediction" {
  tab = open_game(after_deals(3, 1))
  tab.double_click("Next deal")
  expect tab.is_visible("2:00 pm · Deal 2 of 4") and held(tab).size == 6
  expect status(tab) == "Odile will lead. All four inks are dealt, from 1 to 6."
  expect table_rows(tab, ".scores")[4] == "Total −4 5 15 −2"
}

test "the afternoon ends with the standings, and another can be started" {
  tab = open_game(after_deals(3, 3))
  tab.click("Next deal")
  predict(tab, 2)
  play_rounds(tab, 8)
  expect table_rows(tab, ".scores") == [
    "1 o’clock −4 0/2 +5 0/0 +15 2/2 −2 3/2",
    "2 o’clock −4 0/2 −2 1/2 −2 1/0 −4 4/2",
    "3 o’clock −4 0/2 −2 2/3 +15 2/2 +20 3/3",
    "4 o’clock −6 5/2 +5 0/0 −6 0/3 +20 3/3",
    "Total −18 6 22 34",
  ]
  expect tab.texts(css(".result li")) == ["Wren 34", "Barnaby 22", "Odile 6", "You −18"]
  expect tab.texts(css(".result .lit")) == ["Wren 34"]
  expect tab.texts(css(".result h2")) == ["Wren wins the afternoon"]
  tab.click("Play another afternoon")
  expect table_rows(tab, ".scores")[4] == "Total 0 0 0 0" and held(tab).size == 5
}

test "the standings light up just the winners, and a tie is shared" {
  (seed, headline, standings, winners) = each(
    (31, "Odile and Wren share the afternoon", "Odile 33, Wren 33, Barnaby 11, You −16", 2),
    (7, "The afternoon is yours!", "You 41, Barnaby 28, Odile 24, Wren 14", 1),
  )
  tab = open_game(after_deals(u32(seed), 4))
  expect tab.texts(css(".result h2")) == [headline]
  shown = tab.texts(css(".result li"))
  expect shown.join(", ") == standings and tab.texts(css(".result .lit")) == shown[..winners]
}

test "a later deal's result is its own, and lights up those who were right" {
  tab = open_game(after_deals(3, 3))
  expect tab.texts(css(".result .lit")) == ["Barnaby +15", "Wren +20"]
}

test "another afternoon has new cards, and rivals as sharp as before" {
  var finished = after_deals(3, 4)
  finished.skill = each(Skill.drowsy, Skill.sharp)
  tab = open_game(finished)
  tab.click("Play another afternoon")
  next = saved_game(tab)
  expect next.skill == finished.skill and next.seed != finished.seed and next.moves == []
}
