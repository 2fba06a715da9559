// What the page says about the game.
import ./rules/afternoon { Afternoon }
import ./rules/board { Board }
import ./rules/cards { Card }
import ./rules/deal { Deal }
import ./rules/glass { Color, Light }
import ./rules/schedule { Nap }
import ./rules/scoring { Outcome, bribe_cost }
import ./rules/seats { Seat, you }
import ./rules/trick { Play, best_play, holds }

pub table name_of(seat: Seat) -> Str {
  0 => "You"
  1 => "Odile"
  2 => "Barnaby"
  3 => "Wren"
}

pub fn light_label(light: Light) -> Text {
  match light {
    :through(pane) => pane.label
    :shade => "Shade"
  }
}

pub fn card_label(card: Card, color: Color) -> Text {
  "{color.label} {card.rank}, {card.ink.name} ink"
}

pub fn status(afternoon: Afternoon) -> Text {
  deal = afternoon.deal
  match deal.stage() {
    :predicting => opening(deal.board)
    :playing(seat) if seat == you => your_turn(deal)
    :playing(seat) => rivals_turn(deal.board, seat)
    :gathering => verdict(deal.board.plays)
    :scored => reckoning(afternoon.results()[afternoon.deal_number()][you])
  }
}

fn opening(board: Board) -> Text {
  "{name_of(board.leader)} will lead. All four inks are dealt, from 1 to {board.rounds}."
}

fn your_turn(deal: Deal) -> Text {
  best = best_play(deal.board.plays) else return "Your lead. Play any card."
  if holds(deal.hands[you], deal.board.light_on(you), best.color) {
    "You must follow {best.color.name}. {name_of(best.seat)}’s {best.card.rank} is winning."
  } else {
    "You have no {best.color.name} in this light, so throw away any card."
  }
}

fn rivals_turn(board: Board, seat: Seat) -> Text {
  led = board.led() else return "{name_of(seat)} is choosing a lead…"
  "{led.label} was led. {name_of(seat)} is thinking…"
}

pub fn step_title(step: Size, rounds: Size) -> Text {
  if step == 0 { "Before predictions" } else { "Round {step} of {rounds}" }
}

// Sums up a step of a look back, from the board as it was dealt or with a round's four cards.
pub fn step_summary(board: Board) -> Text {
  if board.plays.is_empty() {
    return "The hands as dealt. {name_of(board.leader)} will lead."
  }

  "{name_of(board.leader)} led. {verdict(board.plays)}"
}

fn verdict(plays: [Play]) -> Text {
  best = best_play(plays) else panic("a finished round has cards")
  who = if best.seat == you { "You win" } else { "{name_of(best.seat)} wins" }
  is_tied = plays.count(play => play.color == best.color and play.card.rank == best.card.rank) > 1
  "{who} with the {if is_tied { "earlier " } else { "" }}{best.color.name} {best.card.rank}."
}

// Says whom a nap would shade first, and in which rounds it would shade the player.
pub fn nap_preview(board: Board, offered: Nap?) -> Text {
  nap = offered else return "Its last card has been played."
  first = board.schedule.seat_under(nap.pane, nap.from_round)
  whom = if first == you { "you" } else { name_of(first) }
  start = if nap.from_round == board.round() { "now" } else { "next round" }
  var later = List<Text>()
  for round in nap.from_round + 1..board.rounds {
    if board.schedule.pane_over(you, round) == nap.pane { later.push("{round + 1}") }
  }

  if later.is_empty() { return "Shades {whom} {start}." }
  rounds = if later.size == 1 { "round" } else { "rounds" }
  "Shades {whom} {start}, and {if first == you { "again" } else { "you" }} in {rounds} {later.join(" and ")}."
}

pub fn tally(won: Size, predicted: Size) -> Text {
  if won > predicted { "Won {won}, {won - predicted} over" } else { "Won {won} of {predicted}" }
}

fn reckoning(outcome: Outcome) -> Text {
  bribe = if outcome.bribed { " The cat takes {bribe_cost} points." } else { "" }
  "You predicted {outcome.predicted} and won {outcome.won}.{bribe}"
}

pub fn deal_headline(outcome: Outcome) -> Text {
  if outcome.is_exact() { return "Just as you predicted!" }
  off_by = (outcome.won - outcome.predicted).abs().with_noun("win", "wins")
  if outcome.won > outcome.predicted { "That’s {off_by} too many" } else { "That’s {off_by} short" }
}

pub fn try_headline(tried: Outcome, at_table: Outcome) -> Text {
  "Second try: {signed(tried.points())}. At the table: {signed(at_table.points())}."
}

pub fn final_headline(winners: [Seat]) -> Text {
  match winners {
    [seat] if seat == you => "The afternoon is yours!"
    [seat] => "{name_of(seat)} wins the afternoon"
    else => "{winners.map(seat => name_of(seat)).join(" and ")} share the afternoon"
  }
}

// These use a true minus sign, since a hyphen is easy to miss.
pub fn number(points: Int) -> Text {
  if points < 0 { "−{-points}" } else { "{points}" }
}

pub fn signed(points: Int) -> Text {
  if points > 0 { "+{points}" } else { number(points) }
}

// The first deal is at one o'clock, and each takes an hour.
pub fn clock(afternoon: Afternoon) -> Text {
  board = afternoon.deal.board
  minutes = 60 * (afternoon.deal_number() + 1) + 60 * board.round() / board.rounds
  "{minutes / 60}:{(minutes % 60).zero_pad(2)} pm"
}
