test "a deal gives out every card once, in four equal hands" (seed: u32, hand_size: HandSize) {
  var rng = random.new(seed)
  hands = deal_hands(hand_size, edit rng)
  expect hands.map(hand => hand.size) == List.filled(4, hand_size)
  for ink in Color.all {
    for rank in 1..=hand_size {
      expect hands.count(hand => hand.has(Card { ink, rank })) == 1
    }
  }
}

test "another seed gives other hands" {
  var first = random.new(1), second = random.new(2)
  expect deal_hands(5, edit first) != deal_hands(5, edit second)
}
