import ./rules/notation { card }

expect deal_headline(Outcome { predicted: 1, won: 1, bribed: false }) == "Just as you predicted!"
expect deal_headline(Outcome { predicted: 1, won: 2, bribed: false }) == "That’s 1 win too many"

expect final_headline([0]) == "The afternoon is yours!"
expect final_headline([0, 3]) == "You and Wren share the afternoon"

test "a round that was tied says why it went as it did" {
  plays = [
    Play { seat: 0, card: card("gold4"), color: :red },
    Play { seat: 1, card: card("red4"), color: :red },
  ]
  expect verdict(plays) == "You win with the earlier red 4."
}
