import ../rules/afternoon { Afternoon }

// Shares out the other three hands afresh.
fn redealt(deal: Deal, keeper: Int, edit rng: random.Rng) -> Deal {
  Deal(deal.board, Knowledge(deal, keeper).guesses(1, edit rng)[0])
}

test "a rival predicts the same wherever the other cards lie" (seed: u32) {
  deal = Afternoon(seed).deal
  luck = random.new(seed)
  var rng = random.stream(seed, 1)
  for seat in 1..4 {
    other = redealt(deal, seat, edit rng)
    expect other.hands != deal.hands
    expect predictions(other, 0, :drowsy, luck)[seat] == predictions(deal, 0, :drowsy, luck)[seat]
  }
}
