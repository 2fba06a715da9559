// The cards, and how they're dealt.
import json { Json }
import random
import ./glass { Color }
import ./seats { seat_count }

pub const highest_rank = 8

pub type Rank = Int where 1 <= it <= highest_rank

// Every card is dealt, so the size of a hand is also the highest rank in the deck.
pub type HandSize = Rank

pub data Card is Json { ink: Color, rank: Rank }

// Tells the cards apart, and orders them by ink and then by rank.
pub fn Card.id(self) -> Int { Int(@ink) * highest_rank + @rank }

pub spec fn copies_in_deck(card: Card, hand_size: HandSize) -> Int {
  if card.rank <= hand_size { 1 } else { 0 }
}

pub fn deck(hand_size: HandSize) -> List<Card> {
  claim result.size == seat_count * hand_size
  claim every card: Card { result.count_of(card) == copies_in_deck(card, hand_size) }

  var cards = List<Card>()
  for at, ink in Color.all {
    invariant cards.size == at * hand_size
    invariant every card: Card {
      cards.count_of(card) == (if Int(card.ink) < at { copies_in_deck(card, hand_size) } else { 0 })
    }

    spec earlier = cards
    for rank in 1..hand_size + 1 {
      invariant every card: Card {
        cards.count_of(card)
          == earlier.count_of(card) + (if card.ink == ink and card.rank < rank { 1 } else { 0 })
      }

      cards.push(Card { ink, rank })
    }
  }

  cards
}

// Returns a sorted hand for each seat.
pub fn deal_hands(hand_size: HandSize, edit rng: random.Rng) -> List<List<Card>> {
  claim result.size == seat_count
  claim every card: Card {
    result.sum(hand => hand.count_of(card)) == copies_in_deck(card, hand_size)
  }

  var cards = deck(hand_size)
  rng.shuffle(edit cards)
  hands = List.filled_by(seat_count, seat => {
    cards[seat * hand_size..(seat + 1) * hand_size].sorted_by(card => card.id())
  })

  prove every card: Card {
    hands.sum(hand => hand.count_of(card)) == cards.count_of(card)
  } by {
    dealing_keeps(card, cards, hands, hand_size, seat_count)
  }

  hands
}

// The first few hands hold a card as often as the part of the deck that they were cut from.
proof fn dealing_keeps(
  card: Card,
  cards: [Card],
  hands: [List<Card>],
  size: HandSize,
  dealt: Size,
) {
  require dealt <= hands.size and hands.size == seat_count and cards.size == seat_count * size
  require every seat in 0..seat_count {
    is_permutation(hands[seat], cards[seat * size..(seat + 1) * size])
  }

  claim hands[..dealt].sum(hand => hand.count_of(card)) == cards[..dealt * size].count_of(card)

  if dealt > 0 { dealing_keeps(card, cards, hands, size, dealt - 1) }
}
