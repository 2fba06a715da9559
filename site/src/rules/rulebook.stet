// When each move is allowed, and all that it does. This is for proofs alone: Afternoon.apply, which
// every move on the page goes through, claims to keep to it.
import ./afternoon { Afternoon, Move }
import ./board { Trick }
import ./cards { Card }
import ./deal { Deal }
import ./glass { Pane, tint }
import ./scoring { Outcome }
import ./seats { Seat, you }
import ./trick { Play, follows, winning_position }

pub spec fn allows(game: Afternoon, move: Move) -> Bool {
  deal = game.deal
  board = deal.board
  match move {
    :predict(predictions) => deal.predictions.is_empty()
      and predictions.size == 4
      and every wins in predictions { wins <= board.rounds }
    :play(seat, card) => deal.stage() == :playing(seat)
      and deal.hands[seat].has(card)
      and follows(card, deal.hands[seat], board.light_on(seat), board.led())
    :bribe(pane) =>
      (deal.predictions.is_empty() or board.turn() == you) and board.nap_on(pane) is not none
    :gather => board.plays.size == 4
    :next_deal => board.tricks.size == board.rounds and game.earlier.size < 3
  }
}

pub spec fn leads_to(was: Afternoon, move: Move, now: Afternoon) -> Bool {
  now.seed == was.seed and (move is :next_deal or now.earlier == was.earlier) and match move {
    :predict(predictions) => is_predicted(was.deal, predictions, now.deal)
    :play(seat, card) => is_played(was.deal, seat, card, now.deal)
    :bribe(pane) => is_bribed(was.deal, pane, now.deal)
    :gather => is_gathered(was.deal, now.deal)
    :next_deal => adds_score(was.earlier, was.deal, now.earlier) and is_newly_dealt(now)
  }
}

spec fn is_predicted(was: Deal, predictions: [Size], now: Deal) -> Bool {
  now.predictions == predictions and now.hands == was.hands and now.board == was.board
}

spec fn is_played(was: Deal, seat: Seat, card: Card, now: Deal) -> Bool {
  color = tint(was.board.light_on(seat), card.ink)
  now.board.plays == was.board.plays + [Play { seat, card, color }]
    and is_permutation(now.hands[seat] + [card], was.hands[seat])
    and every other: Seat { other == seat or now.hands[other] == was.hands[other] }
    and now.board.tricks == was.board.tricks
    and now.board.schedule == was.board.schedule
    and now.predictions == was.predictions
}

spec fn is_bribed(was: Deal, pane: Pane, now: Deal) -> Bool {
  now.board.is_after_bribe(was.board, pane)
    and every other: Pane {
      now.board.schedule.is_blocked(other, now.board.rounds - 1) == (other == pane)
    }
    and now.hands == was.hands
    and now.predictions == was.predictions
}

spec fn is_gathered(was: Deal, now: Deal) -> Bool {
  plays = was.board.plays
  plays.size == 4
    and now.board.leader == plays[winning_position(plays)].seat
    and now.board.tricks == was.board.tricks + [Trick { plays, winner: now.board.leader }]
    and now.board.plays.is_empty()
    and now.board.schedule == was.board.schedule
    and now.hands == was.hands
    and now.predictions == was.predictions
}

// The deals have 5, 6, 7 and 8 cards each, and each seat opens one. The cat starts on the floor.
pub spec fn is_newly_dealt(game: Afternoon) -> Bool {
  board = game.deal.board
  board.rounds == 5 + game.earlier.size
    and board.leader == game.earlier.size
    and board.schedule.nap is none
    and game.deal.predictions.is_empty()
}

// The score sheet gains one row. Each seat is judged on its own prediction and its own wins, and
// only the player pays for the cat.
pub spec fn adds_score(was: [List<Outcome>], deal: Deal, now: [List<Outcome>]) -> Bool {
  row = now.last() else return false
  now == was + [row] and row.size == 4 and every seat: Seat {
    deal.predictions.get(seat) == row[seat].predicted
      and row[seat].won == deal.board.tricks.count(trick => trick.winner == seat)
      and row[seat].bribed == (seat == you and deal.board.schedule.nap is not none)
  }
}
