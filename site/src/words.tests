import ./rules/notation { card }

expect tally(1, 2) == "Won 1 of 2"
expect tally(2, 2) == "Won 2 of 2"
expect tally(5, 2) == "Won 5, 3 over"

expect deal_headline(Outcome { predicted: 1, won: 1, bribed: false }) == "Just as you predicted!"
expect deal_headline(Outcome { predicted: 1, won: 2, bribed: false }) == "That’s 1 win too many"

expect final_headline([0]) == "The afternoon is yours!"
expect final_headline([0, 3]) == "You and Wren share the afternoon"

test "a round that was tied says why it went as it did" {
  plays = [
    Play { seat: 0, card: card("gold4"), color: :red },
    Play { seat: 1, card: card("red4"), color: :red },
  ]
  expect verdict(plays) == "You win with the earlier red 4."
}

test "in a long deal, the cat's shade comes around twice" {
  board = Board(8, 0, 0)
  expect nap_preview(board, board.nap_on(:ruby)) == "Shades you now, and again in round 5."
  expect nap_preview(board, board.nap_on(:amber)) == "Shades Odile now, and you in rounds 4 and 8."
}
