import test_tabs { css }
import ../driver { open_game, play_rounds, predict }
import ../journal { Journal }
import ../samples { after_deals }
import ../saves { saved_game, store_game }

with test_tabs

test "a deal on the page is played by the rivals that were chosen" {
  (was, label, chosen) = each(
    (Skill.sharp, "Drowsy", Skill.drowsy),
    (Skill.drowsy, "Attentive", Skill.attentive),
    (Skill.attentive, "Sharp", Skill.sharp),
  )
  tab = open_game(Journal { seed: 3, skill: was })
  tab.click("New afternoon")
  tab.click(label)
  tab.click("Deal the cards")
  predict(tab, 2)
  play_rounds(tab, 5)
  played = saved_game(tab)
  expect played == after_deals(played.seed, 1, skill: chosen)
}

test "a choice that's canceled is forgotten" {
  tab = open_game(Journal { seed: 3, skill: :drowsy })
  tab.click("New afternoon")
  tab.click("Sharp")
  tab.click("Cancel")
  expect saved_game(tab) == Journal { seed: 3, skill: :drowsy }
  tab.click("New afternoon")
  expect tab.texts(css(".segmented [aria-pressed=true]")) == ["Drowsy"]
}

test "a stale tab warns of the afternoon that it missed, and can then start over" {
  tab = open_game(Journal { seed: 3 })
  store_game(tab, after_deals(3, 1), is_heard: false)
  tab.click("New afternoon")
  tab.click("Deal the cards")
  expect tab.is_visible("This ends the afternoon that you’re playing.")
  tab.click("Deal the cards")
  expect saved_game(tab).moves == [] and not tab.is_visible("Deal the cards")
}
