// The two rules of a round: what may be played, and what wins.
import ./cards { Card }
import ./glass { Color, Light, tint }
import ./seats { Seat }

// A card on the table, with the color that it shows in its owner's light.
pub data Play { key seat: Seat, card: Card, color: Color }

pub fn holds(hand: [Card], light: Light, color: Color) -> Bool {
  claim result == any card in hand { tint(light, card.ink) == color }

  hand.any(card => tint(light, card.ink) == color)
}

// `led` is none for the player who leads.
pub fn playable(hand: [Card], light: Light, led: Color?) -> List<Card> {
  claim every card: Card {
    result.has(card) == (hand.has(card) and follows(card, hand, light, led))
  }

  // However the light falls, nobody is left holding cards that can't be played.
  claim result.is_empty() == hand.is_empty()

  if led is some(color) and holds(hand, light, color) {
    return hand.filter(card => tint(light, card.ink) == color)
  }

  hand
}

pub spec fn follows(card: Card, hand: [Card], light: Light, led: Color?) -> Bool {
  led == tint(light, card.ink) or every other in hand { led != tint(light, other.ink) }
}

// Returns the position of the highest card of the led color. Two inks can show the same color, so
// ranks can tie, and then the earlier card wins.
pub fn winning_position(plays: [Play]) -> Size {
  require plays.size > 0
  claim result < plays.size and plays[result].color == plays[0].color
  claim every at in 0..plays.size {
    if plays[at].color == plays[0].color {
      plays[at].card.rank < plays[result].card.rank
        or (plays[at].card.rank == plays[result].card.rank and at >= result)
    }
  }

  var best = 0
  for at, play in plays {
    if play.beats(plays[best]) { best = at }
  }

  best
}

pub fn Play.beats(self, best: Play) -> Bool { @color == best.color and @card.rank > best.card.rank }

// Returns the play that's winning so far, or none if nobody has led.
pub fn best_play(plays: [Play]) -> Play? {
  if plays.is_empty() { none } else { plays[winning_position(plays)] }
}
