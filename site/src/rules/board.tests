import ./notation { hand }

// In the first round, the panes over seats 0 to 3 are ruby, amber, emerald and sapphire.
fn after_laying(names: Str, rounds: HandSize = 5) -> Board {
  var board = Board(rounds, 1, 0)
  for card in hand(names) { board.lay(card) }
  board
}

test "the same ink shows a different color at each seat" {
  board = after_laying("gold1 gold2 gold3 gold4")
  expect board.plays.map(play => play.seat) == [1, 2, 3, 0]
  expect board.plays.map(play => play.color) == [:gold, :green, :green, :red]
  expect board.turn() is none
}

test "the winner of a round leads the next, under the next pane" {
  var board = after_laying("blue2 green3 gold4 green5")
  board.gather()
  expect List.filled_by(4, seat => board.wins(seat)) == [0, 0, 0, 1]
  expect board.turn() == 3 and board.led() is none
  expect board.light_on(3) == :through(:emerald)
}

test "the cat comes at once to a seat that hasn't played" {
  var board = after_laying("blue2")
  expect board.send_cat(:emerald)
  expect board.light_on(2) == :shade
}

test "the cat waits a round if a card lies under its pane" {
  var board = after_laying("blue2")
  expect board.send_cat(:amber)
  expect board.light_on(1) == :through(:amber)
  expect board.schedule.light_on(2, 1) == :shade
}

test "the cat takes one bribe a deal" {
  var board = after_laying("blue2")
  expect board.send_cat(:ruby)
  expect not board.send_cat(:emerald)
}

test "the cat takes no bribe for a round that will never come" {
  var board = after_laying("blue1", rounds: 1)
  expect not board.send_cat(:amber)
  expect board.send_cat(:ruby)
}
