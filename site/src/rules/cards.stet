// The cards, and how they're dealt.
import json { Json }
import random
import ./glass { Color }
import ./seats { seat_count }

pub const highest_rank = 8

pub type Rank = Int where 1 <= it <= highest_rank

// Every card is dealt, so the size of a hand is also the highest rank in the deck.
pub type HandSize = Rank

pub data Card is Json { ink: Color, rank: Rank }

// Tells the cards apart, and orders them by ink and then by rank.
pub fn Card.id(self) -> Int { Int(@ink) * highest_rank + @rank }

pub fn deck(hand_size: HandSize) -> List<Card> {
  var cards = List<Card>()
  for ink in Color.all {
    for rank in 1..=hand_size { cards.push(Card { ink, rank }) }
  }

  cards
}

// Returns a sorted hand for each seat.
pub fn deal_hands(hand_size: HandSize, edit rng: random.Rng) -> List<List<Card>> {
  var cards = deck(hand_size)
  rng.shuffle(edit cards)
  List.filled_by(seat_count, seat => {
    cards[seat * hand_size..(seat + 1) * hand_size].sorted_by(card => card.id())
  })
}
