import test_tabs { css }
import ../driver { open_game }
import ../journal { Journal }

with test_tabs

test "after a bribe, a true prediction is said to gain 3 points less" {
  tab = open_game(Journal { seed: 3, moves: [:bribe(:ruby)] })
  tab.click("3")
  expect tab.has_text(css(".stakes"), "Gain 17 if you’re right")
}
