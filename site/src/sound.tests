import test_tabs
import ./driver { held, open_sample, play_rounds, predict }

test "sound is off until it's asked for, and then stays on" with test_tabs {
  tab = open_sample()
  expect tab.attribute("Sound", "aria-pressed") == "false"
  tab.click("Sound")
  predict(tab, 2)
  play_rounds(tab, 1)
  tab.reload()
  expect tab.attribute("Sound", "aria-pressed") == "true" and held(tab).size == 4
}
