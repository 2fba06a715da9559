// A scored deal, and what happened at each step of it. Everything here is read from the game as it
// stood at that moment, since a later bribe changes the schedule.
import ./journal { Journal }
import ./rules/afternoon { Afternoon }
import ./rules/board { Trick }
import ./rules/cards { Card }
import ./rules/deal { Deal }
import ./rules/glass { Light, Pane }
import ./rules/scoring { Outcome }
import ./rules/seats { Seat }

// Step 0 is before the predictions, and any other is the round with that number.
pub type Step = Size

// The journal stops where the deal does, so it holds nothing of a later one.
pub type PastDeal { pub readonly journal: Journal }

// Returns none unless that deal has been scored. Deals are counted from 0.
pub fn PastDeal.find(real: Journal, number: Size) -> PastDeal? {
  count = try real.history()
    .find_where(it => { it.deal_number() == number and it.deal.stage() == :scored })

  PastDeal { journal: real.first(count) }
}

pub fn PastDeal.number(self) -> Size { @journal.replay().deal_number() }

pub fn PastDeal.last_step(self) -> Step { @journal.replay().deal.board.rounds }

pub fn PastDeal.outcome(self, seat: Seat) -> Outcome {
  @journal.replay().results()[@number()][seat]
}

fn is_at(then: Afternoon, number: Size, step: Step) -> Bool {
  deal = then.deal
  then.deal_number() == number
    and step == (if deal.predictions.is_empty() { 0 } else { deal.board.round() + 1 })
}

// Returns the game as that step first waited for the player, which is before any bribe in it.
pub fn PastDeal.start_of(self, step: Step) -> Journal {
  number = @number()
  count = @journal.history().find_where(it => is_at(it, number, step) and it.deal.waits_for_you())
  @journal.first(count else panic("every step waits for the player"))
}

// Returns the game with that round's four cards on the table, or for step 0 as it was dealt.
pub fn PastDeal.table_at(self, step: Step) -> Journal {
  if step == 0 { return @start_of(0) }
  number = @number()
  count = @journal.history().find_where(it => is_at(it, number, step) and it.deal.board.is_full())
  @journal.first(count else panic("every round of a scored deal was finished"))
}

pub fn PastDeal.bribe_at(self, step: Step) -> Pane? {
  (number, history) = (@number(), @journal.history())
  for at, move in @journal.moves {
    if move is :bribe(pane) and is_at(history[at], number, step) { return pane }
  }

  none
}

// One seat's cards, just before it played. `barred` has those that couldn't be played.
pub data Holding { light: Light, hand: List<Card>, barred: List<Card> = [], played: Card? = none }

pub fn PastDeal.holding(self, step: Step, seat: Seat) -> Holding {
  if step == 0 { return held_in(@start_of(0).replay().deal, seat) }
  (number, history) = (@number(), @journal.history())
  for at, move in @journal.moves {
    if move is :play(player, played) and player == seat and is_at(history[at], number, step) {
      deal = history[at].deal
      barred = deal.hands[seat].filter(card => not deal.choices(seat).has(card))
      return Holding { ..held_in(deal, seat), barred, played }
    }
  }

  panic("every seat played in every round of a scored deal")
}

pub fn held_in(deal: Deal, seat: Seat) -> Holding {
  Holding { light: deal.board.light_on(seat), hand: deal.hands[seat] }
}

// Returns the rounds that had been won by the end of that step.
pub fn PastDeal.tricks_through(self, step: Step) -> List<Trick> {
  @journal.replay().deal.board.tricks[..step]
}
