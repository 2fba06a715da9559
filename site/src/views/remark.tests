import test_tabs { becomes_true, css }
import ../driver { open_sample, playable, predict, wait_for_turn }

test "a rival's remark says whether the win was short of their prediction, met it or passed it"
    with test_tabs {
  tab = open_sample()
  predict(tab, 2)
  var heard = List<Text>()
  for _ in 0..5 {
    wait_for_turn(tab)
    tab.click(playable(tab)[0])
    expect becomes_true(5s, () => tab.count(css(".remark")) == 1)
    heard.append(tab.texts(css(".remark")))
  }

  expect heard == [
    "Mine, I think.",
    "Ha! Just warming up.",
    "Precisely as planned.",
    "No more for me.",
    "I blame the cat.",
  ]
}
