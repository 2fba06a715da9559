// One deal: the board, the four hidden hands and the predictions. Each move returns false, and
// changes nothing, if the rules don't allow it.
import ./board { Board }
import ./cards { Card }
import ./glass { Pane }
import ./seats { Seat, seat_count, you }
import ./trick { best_play, follows, holds, playable, winning_position }

pub type Deal {
  pub readonly board: Board,
  pub readonly hands: List<List<Card>>,
  // This is empty until all four are revealed together.
  pub readonly predictions: List<Size> = [],
}
  claim @hands.size == seat_count
  // Everyone has one card for each round that they've still to play.
  claim every seat: Seat { @hands[seat].size == @board.cards_left(seat) }
  // No card is played before the predictions are made.
  claim @predictions.size == seat_count
    or (@predictions.is_empty() and @board.round() == 0 and @board.plays.is_empty())
  claim every wins in @predictions { wins <= @board.rounds }
  // Nobody who has played another color is holding the led one.
  claim every play in @board.plays {
    play.color == @board.plays[0].color
      or not holds(@hands[play.seat], @board.light_on(play.seat), @board.plays[0].color)
  }

pub type Stage = predicting | playing(Seat) | gathering | scored

pub fn Deal.new(take board: Board, take hands: List<List<Card>>) -> Deal {
  require board.round() == 0 and board.plays.is_empty()
  require hands.size == seat_count and hands.all(hand => hand.size == board.rounds)

  Deal { board, hands }
}

pub fn Deal.stage(self) -> Stage {
  claim match result {
    :predicting => @predictions.is_empty()
    :playing(seat) => @predictions.size == seat_count and @board.turn() == seat
    :gathering => @board.plays.size == seat_count
    :scored => @board.tricks.size == @board.rounds
  }

  if @predictions.is_empty() { return :predicting }
  if @board.turn() is some(seat) { return :playing(seat) }
  if @board.is_full() { :gathering } else { :scored }
}

// Returns the cards that this seat may play now.
pub fn Deal.choices(self, seat: Seat) -> List<Card> {
  claim every card: Card {
    result.has(card)
      == (@stage() == :playing(seat)
        and @hands[seat].has(card)
        and follows(card, @hands[seat], @board.light_on(seat), @board.led()))
  }

  // The game can't get stuck on anyone's turn.
  claim result.is_empty() == (@stage() != :playing(seat))

  if @stage() != :playing(seat) { return [] }
  playable(@hands[seat], @board.light_on(seat), @board.led())
}

pub fn Deal.predict(edit self, predictions: [Size]) -> Bool {
  claim result
    == (old @stage() == :predicting
      and predictions.size == seat_count
      and every wins in predictions { wins <= @board.rounds })
  claim if result { @predictions == predictions } else { identical(self, old self) }

  if @stage() != :predicting or predictions.size != seat_count { return false }
  if predictions.any(wins => wins > @board.rounds) { return false }
  @predictions = predictions
  true
}

pub fn Deal.play(edit self, seat: Seat, card: Card) -> Bool {
  claim result == old @choices(seat).has(card)
  claim if not result { identical(self, old self) }
  claim if result {
    @board.plays.last() is some(play) and play.seat == seat and play.card == card
  }

  claim if result { is_permutation(@hands[seat] + [card], old @hands[seat]) }
  claim every other: Seat { other == seat or @hands[other] == (old @hands)[other] }

  if not @choices(seat).has(card) { return false }
  position = @hands[seat].find(card) else panic("every choice comes from the hand")
  _ = @hands[seat].remove(position)
  @board.lay(card)
  true
}

pub fn Deal.waits_for_you(self) -> Bool {
  claim result == (@predictions.is_empty() or @board.turn() == you)

  @stage() == :predicting or @stage() == :playing(you)
}

// In a pause, the next thing is a rival's card or the gathering of a round.
pub fn Deal.is_paused(self) -> Bool { not @waits_for_you() and @stage() != :scored }

pub fn Deal.can_bribe(self) -> Bool { @board.schedule.nap is none and @waits_for_you() }

pub fn Deal.bribe(edit self, pane: Pane) -> Bool {
  claim result == (old @waits_for_you() and old @board.nap_on(pane) is not none)
  claim if not result { identical(self, old self) }

  @can_bribe() and @board.send_cat(pane)
}

pub fn Deal.gather(edit self) -> Bool {
  claim result == (old @stage() == :gathering)
  claim if result {
    plays = old @board.plays
    @board.leader == plays[winning_position(plays)].seat
      and @board.wins(@board.leader) == (old @board).wins(@board.leader) + 1
  }

  // The page announces the winner beforehand, from best_play.
  claim if result { best_play(old @board.plays)?.seat == @board.leader }
  claim if not result { identical(self, old self) }

  if not @board.is_full() { return false }
  @board.gather()
  true
}

// Counts a card in the hands, on the table and in the rounds that have been gathered.
pub spec fn Deal.copies_of(self, card: Card) -> Int {
  @hands.sum(hand => hand.count_of(card))
    + @board.plays.count(play => play.card == card)
    + @board.tricks.sum(trick => trick.plays.count(play => play.card == card))
}
