import ../rules/afternoon { Afternoon }
import ../rules/cards { HandSize, deal_hands }
import ../rules/glass { Pane }
import ../rules/notation { card, hand }

test "a player who didn't follow red under ruby is guessed to have no red or gold ink" {
  hands = ["green1 blue1", "red1 blue2", "gold1 green2", "gold2 red2"].map(names => hand(names))
  var deal = Deal(Board(2, 3, 0), hands), rng = random.new(1)
  expect deal.predict([0, 0, 0, 0]) and deal.play(3, card("red2")) and deal.play(0, card("blue1"))
  guessed = Knowledge(deal, 1).guesses(40, edit rng).flat_map(guess => guess[0])
  expect Set.of(guessed) == Set.of(hand("green1 green2"))
}

fn all_ids(hands: [List<Card>]) -> List<Int> {
  hands.flat_map(held => held.map(it => it.id())).sorted()
}

test "every guess shares out just the cards that are left" (seed: u32) {
  var deal = copy Afternoon(seed).deal, rng = random.new(seed)
  expect deal.predict([0, 0, 0, 0])
  while deal.stage() is :playing(seat) {
    if rng.chance(0.2) { _ = deal.bribe(:amber) }
    for guess in Knowledge(deal, seat).guesses(2, edit rng) {
      expect guess[seat] == deal.hands[seat]
      expect guess.map(held => held.size) == deal.hands.map(held => held.size)
      expect all_ids(guess) == all_ids(deal.hands)
    }

    choices = deal.choices(seat)
    expect deal.play(seat, choices[rng.below(choices.size)])
    _ = deal.gather()
  }
}

// If it did, the guessing might never end, and the page would hang.
test "nobody rules out the seat that really holds a card" (
  seed: u32,
  size: HandSize,
  leader: Seat,
  ruby: Seat,
  pane: Pane,
) {
  var rng = random.new(seed)
  var deal = Deal(Board(size, leader, ruby), deal_hands(size, edit rng))
  expect deal.predict([0, 0, 0, 0])
  while deal.stage() is :playing(seat) {
    if rng.chance(0.3) { _ = deal.bribe(pane) }
    for it in Knowledge(deal, seat).unseen() {
      expect it.holders.any(holder => deal.hands[holder].has(it.card))
    }

    choices = deal.choices(seat)
    expect deal.play(seat, choices[rng.below(choices.size)])
    _ = deal.gather()
  }
}
