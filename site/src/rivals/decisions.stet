// What the rivals do in a deal, and what the hint says. These functions are handed all four hands,
// so their claims say who gets to see what.
import random
import ../rules/afternoon { Move }
import ../rules/cards { Card }
import ../rules/deal { Deal }
import ../rules/seats { Seat, seat_count, you }
import ./knowledge { Knowledge }
import ./strategy { Skill, choose_card, choose_prediction }

// The rivals predict at the same moment as the player, so all four see the same schedule.
pub fn predictions(deal: Deal, yours: Size, skill: Skill, luck: random.Rng) -> List<Size> {
  claim result.size == seat_count and result[you] == yours
  claim every seat in 1..seat_count {
    any choose_prediction(known, used, _) returned wins {
      known == Knowledge(deal, seat) and used == skill and result[seat] == wins
    }
  }

  // Nothing is mixed into the luck, not even how much of it another rival used.
  claim before choose_prediction(_, _, given) { given == luck }

  left = prediction_of(Knowledge(deal, 1), skill, luck)
  across = prediction_of(Knowledge(deal, 2), skill, luck)
  right = prediction_of(Knowledge(deal, 3), skill, luck)
  [yours, left, across, right]
}

fn prediction_of(known: Knowledge, skill: Skill, luck: random.Rng) -> Size {
  var rng = copy luck
  choose_prediction(known, skill, edit rng)
}

// Returns what happens next by itself, or none if the game is waiting for the player.
pub fn automatic_move(deal: Deal, skill: Skill, luck: random.Rng) -> Move? {
  claim match result {
    some(:play(seat, card)) => seat != you and deal.choices(seat).has(card)
    some(:gather) => deal.stage() == :gathering
    some(_) => false
    none => deal.waits_for_you() or deal.stage() == :scored
  }

  claim if result is some(:play(seat, card)) {
    any choose_card(known, used, _) returned chosen {
      known == Knowledge(deal, seat) and used == skill and card == chosen
    }
  }

  var rng = copy luck
  match deal.stage() {
    :playing(seat) if seat != you =>
      :play(seat, choose_card(Knowledge(deal, seat), skill, edit rng))
    :gathering => :gather
    :playing(_) | :predicting | :scored => none
  }
}

pub type Advice = predict(Size) | play(Card)

// Returns what a sharp rival would do in the player's place, knowing only what they know.
pub fn advice(deal: Deal, luck: random.Rng) -> Advice? {
  claim match result {
    some(:predict(wins)) => deal.stage() == :predicting and wins <= deal.board.rounds
    some(:play(card)) => deal.choices(you).has(card)
    none => not deal.waits_for_you()
  }

  claim before choose_prediction(_, skill, _) { skill == :sharp }
  claim before choose_card(_, skill, _) { skill == :sharp }

  var rng = copy luck
  match deal.stage() {
    :predicting => :predict(choose_prediction(Knowledge(deal, you), :sharp, edit rng))
    :playing(seat) if seat == you => :play(choose_card(Knowledge(deal, you), :sharp, edit rng))
    :playing(_) | :gathering | :scored => none
  }
}

// However the other three hands are changed, a rival plays the same card.
pub proof fn cards_ignore_other_hands(a: Deal, b: Deal, skill: Skill, luck: random.Rng) {
  require a.board == b.board and a.predictions == b.predictions
  require if a.board.turn() is some(seat) and seat != you { a.hands[seat] == b.hands[seat] }
  claim automatic_move(a, skill, luck) == automatic_move(b, skill, luck)
}

// However the other three hands are changed, and whatever the player predicts, a rival predicts the
// same.
pub proof fn predictions_ignore_other_hands(
  a: Deal,
  b: Deal,
  seat: Seat,
  in_a: Size,
  in_b: Size,
  skill: Skill,
  luck: random.Rng,
) {
  require a.board == b.board and a.predictions == b.predictions
  require seat != you and a.hands[seat] == b.hands[seat]
  claim if predictions(a, in_a, skill, luck) returns first {
    if predictions(b, in_b, skill, luck) returns second { first[seat] == second[seat] }
  }
}

// A hint gives away nothing about the rivals' hands.
pub proof fn advice_ignores_other_hands(a: Deal, b: Deal, luck: random.Rng) {
  require a.board == b.board and a.predictions == b.predictions and a.hands[you] == b.hands[you]
  claim advice(a, luck) == advice(b, luck)
}
