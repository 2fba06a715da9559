// A game as it's saved: a seed, and the moves so far. Everything else is found by playing those
// through the rules again, so no saved text can put the game in a state that they forbid.
import json { Json }
import random
import ./rivals/knowledge { Knowledge }
import ./rivals/strategy { Skill, choose_card, choose_prediction }
import ./rules/afternoon { Afternoon, Move, deal_count }
import ./rules/cards { Card }
import ./rules/seats { all_seats, you }

pub data Journal is Json { seed: u32, skill: Skill = :attentive, moves: List<Move> = [] }

pub fn Journal.replay(self) -> Afternoon {
  var afternoon = Afternoon(@seed)
  for move in @moves { _ = afternoon.apply(move) }
  afternoon
}

// Returns false if the rules don't allow the move now.
pub fn Journal.record(edit self, move: Move) -> Bool {
  var afternoon = @replay()
  if not afternoon.apply(move) { return false }
  @moves.push(move)
  true
}

// The rivals' luck comes from the journal too, so reloading the page can't change their minds.
// The streams below deal_count shuffle the cards.
fn Journal.luck(self) -> random.Rng { random.stream(@seed, deal_count + @moves.size) }

// The rivals predict at the same moment as the player, so all four see the same schedule.
pub fn Journal.predictions_with(self, yours: Size) -> Move {
  deal = @replay().deal
  var rng = @luck()
  :predict(all_seats.map(seat => {
    if seat == you { yours } else { choose_prediction(Knowledge(deal, seat), @skill, edit rng) }
  }))
}

// Returns what happens next by itself, or none if the game is waiting for the player.
pub fn Journal.automatic_move(self) -> Move? {
  deal = @replay().deal
  var rng = @luck()
  match deal.stage() {
    :playing(seat) if seat != you =>
      :play(seat, choose_card(Knowledge(deal, seat), @skill, edit rng))
    :gathering => :gather
    :playing(_) | :predicting | :scored => none
  }
}

pub type Advice = predict(Size) | play(Card)

// Returns what a sharp rival would do in the player's place, knowing only what they know.
pub fn Journal.advice(self) -> Advice? {
  deal = @replay().deal
  var rng = @luck()
  match deal.stage() {
    :predicting => :predict(choose_prediction(Knowledge(deal, you), :sharp, edit rng))
    :playing(seat) if seat == you => :play(choose_card(Knowledge(deal, you), :sharp, edit rng))
    :playing(_) | :gathering | :scored => none
  }
}
