// Outside a look, the game never stands still unless it's waiting for the player.
import json
import test_tabs { BrowserTab, becomes_true, css, role }
import ./driver { open_sample, predict, saved_game, status }
import ./journal { Journal }

with test_tabs

test "the rivals play on after a tab finds a refused move that it hadn't heard of" {
  tab = open_sample()
  predict(tab, 2)
  tab.click("Gold 2, red ink")
  var damaged = saved_game(tab)
  damaged.moves.push(copy damaged.moves[1])
  text = json.encode(damaged)
  tab.store(:local, "afternoon", text, is_heard: false)
  expect becomes_true(
    20s,
    () => status(tab) == "You have no red in this light, so throw away any card.",
  )
  expect tab.texts(role(:alert))
    == ["Part of your saved afternoon was damaged, so it goes on from the last good move."]
  expect tab.stored(:local, "afternoon.unread") == text
}
