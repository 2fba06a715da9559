// How a rival decides. It guesses at the other hands, plays each guess to the end under the
// published schedule, and takes the choice that scores best overall.
import json { Json }
import random
import ../rules/board { Board }
import ../rules/cards { Card }
import ../rules/glass { tint }
import ./knowledge { Knowledge }
import ../rules/scoring { Outcome }
import ../rules/seats { Seat, seat_count }
import ../rules/trick { Play, best_play, playable }

// A sharper rival makes more guesses for each decision.
pub table Skill | label: Str  | guesses: Size {
  drowsy        | "Drowsy"    | 2
  attentive     | "Attentive" | 8
  sharp         | "Sharp"     | 80
}

pub Skill is Json

claim 0 < Skill.drowsy.guesses < Skill.attentive.guesses < Skill.sharp.guesses

pub fn choose_prediction(known: Knowledge, skill: Skill, edit rng: random.Rng) -> Size {
  claim result <= known.board.rounds
  claim before Knowledge.guesses(guesser, count, _) { guesser == known and count == skill.guesses }
  claim before points_at_end(board, _, _, scorer) {
    board.schedule == known.board.schedule and scorer == known.seat
  }

  var points = List.filled(known.board.rounds + 1, 0)
  for hands in known.guesses(skill.guesses, edit rng) {
    var targets = hands.map(hand => rough_prediction(hand))
    for wins in 0..points.size {
      targets[known.seat] = wins
      points[wins] += points_at_end(copy known.board, copy hands, targets, known.seat)
    }
  }

  position_of_most(points)
}

pub fn choose_card(known: Knowledge, skill: Skill, edit rng: random.Rng) -> Card {
  claim playable(known.hand, known.board.light_on(known.seat), known.board.led()).has(result)
  claim before Knowledge.guesses(guesser, count, _) { guesser == known and count == skill.guesses }
  claim before points_at_end(board, _, targets, scorer) {
    board.schedule == known.board.schedule and scorer == known.seat and targets == known.predictions
  }

  choices = playable(known.hand, known.board.light_on(known.seat), known.board.led())
  if choices.size == 1 { return choices[0] }
  guesses = known.guesses(skill.guesses, edit rng)
  points = choices.map(card => guesses.sum(hands => points_after(card, known, hands)))
  choices[position_of_most(points)]
}

fn position_of_most(points: [Int]) -> Size {
  require points.size > 0
  claim result < points.size
  claim every total in points { total <= points[result] }

  var best = 0
  for at, total in points {
    if total > points[best] { best = at }
  }

  best
}

// Nobody has predicted yet, so suppose that the others count on most of their top two ranks.
fn rough_prediction(hand: [Card]) -> Size {
  (2 * hand.count(card => card.rank >= hand.size - 1) + 2) / 3
}

fn points_after(card: Card, known: Knowledge, take hands: List<List<Card>>) -> Int {
  var board = copy known.board
  board.lay(card)
  hands[known.seat].retain(held => held != card)
  points_at_end(board, hands, known.predictions, known.seat)
}

fn points_at_end(
  take board: Board,
  take hands: List<List<Card>>,
  targets: [Size],
  scorer: Seat,
) -> Int {
  // Each imagined card is chosen for the seat whose turn it is, under the schedule that was given.
  claim before Board.lay(now, laid) {
    now.schedule == old board.schedule and any rule_of_thumb(asked, player, _, _) returned chosen {
      asked == now and now.turn() == player and chosen == laid
    }
  }

  loop {
    if board.is_full() { board.gather() }
    seat = board.turn() else break
    card = rule_of_thumb(board, seat, hands[seat], board.wins(seat) < targets[seat])
    hands[seat].retain(held => held != card)
    board.lay(card)
  }

  Outcome { predicted: targets[scorer], won: board.wins(scorer), bribed: false }.points()
}

// Play your highest card that does what you want, or your lowest if none does.
fn rule_of_thumb(board: Board, seat: Seat, hand: [Card], wants_win: Bool) -> Card {
  claim playable(hand, board.light_on(seat), board.led()).has(result)

  light = board.light_on(seat)
  choices = playable(hand, light, board.led()).sorted_by(card => card.rank)
  (lowest, highest) = (choices[0], choices[choices.size - 1])
  best = best_play(board.plays) else return if wants_win { highest } else { lowest }
  suitable = choices.filter(card => {
    Play { seat, card, color: tint(light, card.ink) }.beats(best) == wants_win
  })

  // The last to play can win cheaply, or be rid of a high card if they have to win anyway.
  is_last = board.plays.size == seat_count - 1
  if is_last and wants_win { return suitable.first() else lowest }
  suitable.last() else if is_last { highest } else { lowest }
}
