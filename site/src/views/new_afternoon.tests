import test_tabs { css, wait }
import ../driver { held, open_game, open_sample, play_rounds, predict }
import ../journal { Journal }
import ../samples { after_deals }
import ../saves { saved_game, store_game }

with test_tabs

test "a deal on the page is played by the rivals that were chosen" {
  (was, label, chosen) = each(
    (Skill.sharp, "Drowsy", Skill.drowsy),
    (Skill.drowsy, "Attentive", Skill.attentive),
    (Skill.attentive, "Sharp", Skill.sharp),
  )
  tab = open_game(Journal { seed: 3, skill: was })
  tab.click("New afternoon")
  tab.click(label)
  tab.click("Deal the cards")
  predict(tab, 2)
  play_rounds(tab, 5)
  played = saved_game(tab)
  expect played == after_deals(played.seed, 1, skill: chosen)
}

test "a choice that's canceled is forgotten" {
  tab = open_game(Journal { seed: 3, skill: :drowsy })
  tab.click("New afternoon")
  tab.click("Sharp")
  tab.click("Cancel")
  expect saved_game(tab) == Journal { seed: 3, skill: :drowsy }
  tab.click("New afternoon")
  expect tab.texts(css(".segmented [aria-pressed=true]")) == ["Drowsy"]
}

test "a stale tab warns of the afternoon that it missed, and can then start over" {
  tab = open_game(Journal { seed: 3 })
  store_game(tab, after_deals(3, 1), is_heard: false)
  tab.click("New afternoon")
  tab.click("Deal the cards")
  expect tab.is_visible("This ends the afternoon that you’re playing.")
  tab.click("Deal the cards")
  expect saved_game(tab).moves == [] and not tab.is_visible("Deal the cards")
}

test "starting over warns of a game in progress, and can be canceled" {
  tab = open_sample()
  tab.click("New afternoon")
  expect not tab.is_visible("This ends the afternoon that you’re playing.")
  tab.click("Cancel")
  predict(tab, 2)
  tab.click("New afternoon")
  expect tab.is_visible("This ends the afternoon that you’re playing.")
  tab.press("escape")
  expect tab.is_visible("Your lead. Play any card.")
}

test "starting over on a rival's turn leaves nothing of the old game, and keeps the new skill" {
  tab = open_sample()
  predict(tab, 2)
  tab.click("Gold 2, red ink")
  tab.click("New afternoon")
  tab.click("Sharp")
  tab.click("Deal the cards")
  wait(1m)
  expect held(tab).size == 5 and tab.count(css(".played li")) == 0
  tab.reload()
  tab.click("New afternoon")
  expect tab.attribute("Sharp", "aria-pressed") == "true"
}

test "a number that was chosen for one hand isn't kept for the next" {
  tab = open_sample()
  tab.click("4")
  tab.click("New afternoon")
  tab.click("Deal the cards")
  expect tab.is_disabled("Predict")
}
