// The part of a deal that everyone can see: the schedule, and the cards that have been played.
import ./cards { Card, HandSize }
import ./glass { Color, Light, Pane, tint }
import ./schedule { Nap, Schedule }
import ./seats { Seat, seat_after, seat_count }
import ./trick { Play, winning_position }

pub data Trick { plays: List<Play>, winner: Seat }

pub type Board {
  pub readonly rounds: HandSize,
  pub readonly schedule: Schedule,
  pub readonly leader: Seat,
  pub readonly plays: List<Play> = [],
  pub readonly tricks: List<Trick> = [],
}
  claim @tricks.size < @rounds or (@tricks.size == @rounds and @plays.is_empty())
  // Each seat plays one card, clockwise from the leader.
  claim @plays.size <= seat_count
  claim every at in 0..@plays.size { @plays[at].seat == seat_after(@leader, at) }
  // Every card on the table shows its ink in its owner's light, whatever the cat does.
  claim every play in @plays {
    play.color == tint(@schedule.light_on(play.seat, @tricks.size), play.card.ink)
  }

pub fn Board.new(rounds: HandSize, leader: Seat, ruby_starts_over: Seat) -> Board {
  Board { rounds, leader, schedule: Schedule { ruby_starts_over } }
}

// Rounds count from 0, so this is also how many have been finished. The page shows them from 1.
pub fn Board.round(self) -> Size { @tricks.size }

pub fn Board.is_over(self) -> Bool { @round() == @rounds }

pub fn Board.is_full(self) -> Bool { @plays.size == seat_count }

pub fn Board.light_on(self, seat: Seat) -> Light {
  claim result == @schedule.light_on(seat, @tricks.size)

  @schedule.light_on(seat, @round())
}

// What's led is the color that the first card shows, and not its ink.
pub fn Board.led(self) -> Color? {
  claim (result is none) == @plays.is_empty()
  claim if result is some(color) { color == tint(@light_on(@leader), @plays[0].card.ink) }

  @plays.first()?.color
}

pub fn Board.has_played(self, seat: Seat) -> Bool {
  claim result == any play in @plays { play.seat == seat }

  position = (seat + seat_count - @leader) % seat_count
  prove if position < @plays.size { @plays[position].seat == seat }
  position < @plays.size
}

pub fn Board.cards_left(self, seat: Seat) -> Int {
  @rounds - @round() - (if @has_played(seat) { 1 } else { 0 })
}

pub fn Board.wins(self, seat: Seat) -> Size { @tricks.count(trick => trick.winner == seat) }

pub fn Board.turn(self) -> Seat? {
  claim (result is none) == (@tricks.size == @rounds or @plays.size == seat_count)
  claim if result is some(seat) {
    seat == (if @plays.last() is some(play) { seat_after(play.seat, 1) } else { @leader })
  }

  if @is_over() or @is_full() { none } else { seat_after(@leader, @plays.size) }
}

// Puts down a card for the seat whose turn it is. The board can't see that seat's hand, so it's
// Deal.play that decides whether the card is allowed.
pub fn Board.lay(edit self, card: Card) {
  require not @is_over() and not @is_full()
  claim @plays.last() is some(play) and play.card == card and @plays == old @plays + [play]
  claim identical(self, Board { ..old self, plays: @plays })

  seat = seat_after(@leader, @plays.size)
  @plays.push(Play { seat, card, color: tint(@light_on(seat), card.ink) })
}

// Gives the four cards to the winner, who leads the next round.
pub fn Board.gather(edit self) {
  require @is_full()
  claim @leader == (old @plays)[winning_position(old @plays)].seat
  claim every seat: Seat {
    @wins(seat) == (old self).wins(seat) + (if seat == @leader { 1 } else { 0 })
  }

  claim @round() == old @round() + 1 and @schedule == old @schedule and @rounds == old @rounds
  claim @tricks == old @tricks + [Trick { plays: old @plays, winner: @leader }]
  claim @plays.is_empty()

  @leader = @plays[winning_position(@plays)].seat
  @tricks.push(Trick { plays: replace(edit @plays, []), winner: @leader })
}

// Returns the nap that a bribe would buy now, or none if there's none to be had. The cat waits a
// round if a card has been played under that pane, since its shade would recolor the card.
pub fn Board.nap_on(self, pane: Pane) -> Nap? {
  spec has_card_under = any play in @plays { @schedule.pane_over(play.seat, @round()) == pane }
  spec first_round = if has_card_under { @round() + 1 } else { @round() }
  claim (result is not none) == (@schedule.nap is none and first_round < @rounds)
  claim if result is some(nap) { nap.pane == pane and nap.from_round == first_round }

  delay = if @has_played(@schedule.seat_under(pane, @round())) { 1 } else { 0 }
  from_round = @round() + delay
  if @schedule.nap is none and from_round < @rounds { Nap { pane, from_round } } else { none }
}

// Returns false if the cat won't go.
pub fn Board.send_cat(edit self, pane: Pane) -> Bool {
  claim if old @schedule.nap is not none { not result }
  claim if not result { identical(self, old self) }
  claim if result { @is_after_bribe(old self, pane) }

  // A bribe always buys some shade, on the pane that was asked for and no other.
  claim if result {
    every other: Pane { @schedule.is_blocked(other, @rounds - 1) == (other == pane) }
  }

  nap = @nap_on(pane) else return false
  @schedule.nap = nap
  true
}

// The nap that was on offer for that pane has gone into the schedule, and nothing else has changed.
pub spec fn Board.is_after_bribe(self, was: Board, pane: Pane) -> Bool {
  @schedule == Schedule { ..was.schedule, nap: was.nap_on(pane) }
    and (@rounds, @leader, @plays, @tricks) == (was.rounds, was.leader, was.plays, was.tricks)
}
