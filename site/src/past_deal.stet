// A scored deal, and what happened at each step of it. Everything here is read from the game as it
// stood at that moment, since a later bribe changes the schedule.
import ./journal { Journal, is_continuous }
import ./rules/afternoon { Afternoon, Move }
import ./rules/board { Trick }
import ./rules/cards { Card }
import ./rules/deal { Deal }
import ./rules/glass { Light, Pane }
import ./rules/scoring { Outcome }
import ./rules/seats { Seat }

// Step 0 is before the predictions, and any other is the round that the page gives that number.
pub type Step = Size

// A Board counts its rounds from 0, so each is one less than its step.
pub fn step_of(round: Size) -> Step { round + 1 }

// The journal stops where the deal does, so it holds nothing of a later one. Deals count from 0.
pub type PastDeal { pub readonly journal: Journal, pub readonly number: Size }
  claim has_just_scored(@journal.after(@journal.moves.size), @number)

fn has_just_scored(then: Afternoon, number: Size) -> Bool {
  then.deal_number() == number and then.deal.board.is_over()
}

pub fn PastDeal.find(real: Journal, number: Size) -> PastDeal? {
  claim if result is some(past) { past.number == number and is_beginning(past.journal, real) }

  // No deal is turned over until it's on the score sheet, and every one that's there can be.
  claim if real.replay() returns now {
    if now.results() returns sheet { (result is not none) == (number < sheet.size) }
  }

  history = real.history()
  proof scored_deals_ended(history, history.size - 1, number)
  count = try history.find_where(it => has_just_scored(it, number))
  PastDeal { journal: real.first(count), number }
}

pub spec fn is_beginning(start: Journal, whole: Journal) -> Bool {
  start.seed == whole.seed and start.skill == whole.skill and whole.moves.starts_with(start.moves)
}

proof fn scored_deals_ended(history: [Afternoon], last: Size, number: Size) {
  require is_continuous(history) and last < history.size
  claim (number < history[last].deal_number() or has_just_scored(history[last], number))
    == any at in 0..=last { has_just_scored(history[at], number) }

  if last > 0 { scored_deals_ended(history, last - 1, number) }
}

pub fn PastDeal.last_step(self) -> Step { @journal.replay().deal.board.rounds }

pub fn PastDeal.outcome(self, seat: Seat) -> Outcome { @journal.replay().results()[@number][seat] }

fn is_at(then: Afternoon, number: Size, step: Step) -> Bool {
  deal = then.deal
  then.deal_number() == number
    and step == (if deal.predictions.is_empty() { 0 } else { step_of(deal.board.round()) })
}

// The afternoon stood at that step of this deal, just before the move with that position.
spec fn PastDeal.was_at(self, at: Size, step: Step) -> Bool {
  at <= @journal.moves.size and is_at(@journal.after(at), @number, step)
}

// Returns the game as that step first waited for the player, which is before any bribe in it.
pub fn PastDeal.start_of(self, step: Step) -> Journal {
  claim is_beginning(result, @journal) and @was_at(result.moves.size, step)
  claim @journal.after(result.moves.size).deal.waits_for_you()

  // A bribe from this step is undone, and the deal's first step has no shade.
  claim every at in 0..result.moves.size {
    not (@was_at(at, step) and @journal.after(at).deal.waits_for_you())
  }

  claim if step == 0 {
    @journal.after(result.moves.size).deal.board.schedule.nap is none
  }

  count = @journal.history().find_where(it => is_at(it, @number, step) and it.deal.waits_for_you())
  @journal.first(count else panic("every step waits for the player"))
}

// Returns the game with that round's four cards on the table, or for step 0 as it was dealt.
pub fn PastDeal.table_at(self, step: Step) -> Journal {
  claim is_beginning(result, @journal) and @was_at(result.moves.size, step)
  claim step == 0 or @journal.after(result.moves.size).deal.board.plays.size == 4

  // They're the very cards that the finished deal's schedule has in that round's row.
  claim if step > 0 {
    @journal.after(@journal.moves.size).deal.board.tricks.get(step - 1) is some(trick)
      and @journal.after(result.moves.size).deal.board.plays == trick.plays
  }

  if step == 0 { return @start_of(0) }
  history = @journal.history()
  count = history.find_where(it => is_at(it, @number, step) and it.deal.board.is_full())
    else panic("every round of a scored deal was finished")
  proof full_round_is_kept(history, count, history.size - 1)
  @journal.first(count)
}

// For the rest of their deal, a round's four cards are on the table or among the finished rounds.
proof fn full_round_is_kept(history: [Afternoon], at: Size, later: Size) {
  require is_continuous(history) and at <= later < history.size
  require history[at].deal.board.is_full()

  spec then = history[at].deal.board
  spec now = history[later].deal.board
  claim history[later].deal_number() >= history[at].deal_number()
  claim if history[later].deal_number() == history[at].deal_number() {
    match now.tricks.get(then.round()) {
      some(trick) => trick.plays == then.plays
      none => now.round() == then.round() and now.plays == then.plays
    }
  }

  if later > at { full_round_is_kept(history, at, later - 1) }
}

pub fn PastDeal.bribe_at(self, step: Step) -> Pane? {
  claim match result {
    some(pane) => any at, move in @journal.moves { @was_at(at, step) and move == :bribe(pane) }
    none => every at, move in @journal.moves { not (@was_at(at, step) and move is :bribe(_)) }
  }

  history = @journal.history()
  for at, move in @journal.moves {
    if move is :bribe(pane) and is_at(history[at], @number, step) { return pane }
  }

  none
}

// One seat's cards, just before it played. `barred` has those that couldn't be played.
pub data Holding { light: Light, hand: List<Card>, barred: List<Card> = [], played: Card? = none }

pub fn PastDeal.holding(self, step: Step, seat: Seat) -> Holding {
  claim if step == 0 {
    result.light != :shade
      and result.played is none
      and result.barred.is_empty()
      and any at in 0..=@journal.moves.size {
        @was_at(at, 0) and result.hand == @journal.after(at).deal.hands[seat]
      }
  } else {
    any at, move in @journal.moves {
      @was_at(at, step) and shows_turn(result, @journal.after(at).deal, seat, move)
    }
  }

  if step == 0 { return held_in(@start_of(0).replay().deal, seat) }
  history = @journal.history()
  for at, move in @journal.moves {
    if move is :play(player, played) and player == seat and is_at(history[at], @number, step) {
      deal = history[at].deal
      barred = deal.hands[seat].filter(card => not deal.choices(seat).has(card))
      return Holding { ..held_in(deal, seat), barred, played }
    }
  }

  panic("every seat played in every round of a scored deal")
}

// It has the seat's light and hand as they were, and bars just the cards that the rules refused.
spec fn shows_turn(shown: Holding, deal: Deal, seat: Seat, move: Move) -> Bool {
  played = shown.played else return false
  move == :play(seat, played)
    and shown.light == deal.board.light_on(seat)
    and shown.hand == deal.hands[seat]
    and every card: Card {
      shown.barred.has(card) == (shown.hand.has(card) and not deal.choices(seat).has(card))
    }
}

pub fn held_in(deal: Deal, seat: Seat) -> Holding {
  Holding { light: deal.board.light_on(seat), hand: deal.hands[seat] }
}

// Returns the rounds that had been won by the end of that step.
pub fn PastDeal.tricks_through(self, step: Step) -> List<Trick> {
  @journal.replay().deal.board.tricks[..step]
}
