import ./notation { card, hand }

// Seat 3 leads. In the first round, the panes over seats 0 to 3 are ruby, amber, emerald and
// sapphire.
fn two_rounds() -> Deal {
  hands = ["green1 blue1", "red1 red2", "gold1 green2", "gold2 blue2"].map(names => hand(names))
  Deal(Board(2, 3, 0), hands)
}

fn after_leading(name: Str) -> Deal {
  var deal = two_rounds()
  expect deal.predict([0, 1, 0, 1]) and deal.play(3, card(name))
  deal
}

test "nobody plays before the predictions, which are made once and have to be possible" {
  var deal = two_rounds()
  expect not deal.play(3, card("gold2"))
  expect not deal.predict([3, 0, 0, 0])
  expect not deal.predict([0, 0, 0])
  expect deal.predict([2, 0, 0, 0])
  expect not deal.predict([1, 0, 0, 0])
}

test "a card is refused out of turn, from another hand, or if it doesn't follow" {
  var deal = after_leading("blue2")
  expect not deal.play(1, card("red1"))
  expect not deal.play(0, card("blue2"))
  expect not deal.play(0, card("green1"))
  expect deal.play(0, card("blue1"))
  expect deal.hands[0] == hand("green1")
}

test "the cat's shade can fill an empty suit, which then has to be followed" {
  var deal = after_leading("gold2")
  expect deal.choices(0) == hand("green1 blue1")
  expect deal.bribe(:ruby)
  expect deal.choices(0) == hand("green1")
}

test "the cat can be bribed before predicting, but not on a rival's turn" {
  var deal = two_rounds()
  expect deal.can_bribe()
  expect deal.predict([0, 0, 0, 0])
  expect not deal.bribe(:ruby)
}

test "a deal is played to its end" {
  var deal = after_leading("blue2")
  expect deal.play(0, card("blue1")) and deal.play(1, card("red1"))
  expect not deal.gather()
  expect deal.play(2, card("gold1")) and deal.gather()

  // The gold 2 now shows green, and the green 2 shows gold.
  expect deal.play(3, card("gold2")) and deal.play(0, card("green1"))
  expect deal.play(1, card("red2")) and deal.play(2, card("green2")) and deal.gather()
  expect deal.stage() == :scored and deal.board.wins(3) == 2
}
