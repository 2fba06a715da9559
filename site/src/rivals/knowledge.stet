// What one player knows, and the hands that they can guess the others to hold.
import random
import ../rules/board { Board }
import ../rules/cards { Card, deck }
import ../rules/deal { Deal }
import ../rules/glass { Color, tint }
import ../rules/seats { Seat, all_seats, seat_count }
import ../rules/trick { Play }

pub data Knowledge { seat: Seat, hand: List<Card>, board: Board, predictions: List<Size> }

pub fn Knowledge.new(deal: Deal, seat: Seat) -> Knowledge {
  claim result.board == deal.board and result.predictions == deal.predictions
  claim result.seat == seat and result.hand == deal.hands[seat]

  Knowledge { seat, hand: deal.hands[seat], board: deal.board, predictions: deal.predictions }
}

pub proof fn nobody_peeks(a: Deal, b: Deal, seat: Seat) {
  require a.board == b.board and a.predictions == b.predictions and a.hands[seat] == b.hands[seat]
  claim Knowledge(a, seat) == Knowledge(b, seat)
}

// A card that's in someone else's hand, and the seats that might have it.
data Unseen { card: Card, holders: List<Seat> }

// Each guess has all four hands, and fits everything that's been played.
pub fn Knowledge.guesses(self, count: Size, edit rng: random.Rng) -> List<List<List<Card>>> {
  claim result.size == count

  // Placing the most restricted cards first makes a dead end rare.
  unseen = @unseen().sorted_by(it => it.holders.size)
  var guesses = List<List<List<Card>>>()

  // The real hands are one way to succeed, so this ends.
  while guesses.size < count {
    if @guess(unseen, edit rng) is some(hands) { guesses.push(hands) }
  }

  guesses
}

// Returns none if it comes to a card that nobody has room for.
fn Knowledge.guess(self, unseen: [Unseen], edit rng: random.Rng) -> List<List<Card>>? {
  var hands = List.filled(seat_count, List<Card>())
  hands[@seat] = @hand
  for it in unseen {
    room = it.holders.map(seat => F64(@board.cards_left(seat) - hands[seat].size))
    chosen = try rng.weighted(room)
    hands[it.holders[chosen]].push(it.card)
  }

  hands
}

fn Knowledge.unseen(self) -> List<Unseen> {
  rounds = @board.tricks.map(trick => trick.plays) + [@board.plays]
  seen = @hand + rounds.flat_map(plays => plays.map(play => play.card))
  deck(@board.rounds).filter(card => not seen.has(card)).map(card => Unseen {
    card,
    holders: all_seats.filter(seat => seat != @seat and not @is_out_of(seat, card.ink, rounds)),
  })
}

// Whoever doesn't follow is out of every ink that would have shown the led color in their light.
fn Knowledge.is_out_of(self, seat: Seat, ink: Color, rounds: [List<Play>]) -> Bool {
  for round, plays in rounds {
    play = plays.first_where(it => it.seat == seat) else continue
    led = plays[0].color
    if play.color != led and tint(@board.schedule.light_on(seat, round), ink) == led { return true }
  }

  false
}
