import ./notation { card, hand }

fn shown(name: Str, color: Color) -> Play { Play { seat: 0, card: card(name), color } }

test "the leader may play anything" {
  expect playable(hand("red1 blue2"), :through(:ruby), none) == hand("red1 blue2")
}

test "following goes by the color that a card shows, and not by its ink" {
  held = hand("red1 gold2 green3 blue4")
  expect playable(held, :through(:ruby), :red) == hand("red1 gold2")
  expect playable(held, :through(:ruby), :gold) == hand("green3")
  expect playable(held, :shade, :gold) == hand("gold2")
}

test "a suit that was empty fills when the next pane arrives" {
  held = hand("red1 blue4")
  expect playable(held, :through(:emerald), :green) == held
  expect playable(held, :through(:amber), :green) == hand("blue4")
}

test "a higher card of another color loses, even if it has the leader's ink" {
  plays = [shown("gold2", :red), shown("gold8", :gold), shown("red5", :red), shown("red3", :red)]
  expect winning_position(plays) == 2
}

test "the earlier of two equal cards wins" {
  expect winning_position([shown("red1", :red), shown("gold5", :red), shown("red5", :red)]) == 1
}

expect best_play([]) is none
