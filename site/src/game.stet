// The game that's on the page. The saved journal is its only state, and every tab shares it.
import storage
import ./journal { Journal }
import ./rivals/strategy { Skill }
import ./rules/afternoon { Move }
import ./rules/cards { Card }
import ./rules/glass { Pane }
import ./rules/seats { you }

var first_journal = Journal { seed: random_seed() }

live saved = storage.slot("afternoon", @first_journal)
pub live journal = @saved.value
pub live afternoon = @journal.replay()
pub live deal = @afternoon.deal
pub live board = @deal.board
pub live stage = @deal.stage()
pub live results = @afternoon.results()
pub live totals = @afternoon.totals()

// A view that has this as its key starts over with each deal.
pub live deal_key = (@journal.seed, @afternoon.deal_number())

fn random_seed() -> u32 { u32(Random.below(u32.max_value())) }

// A move is dropped if another tab has moved first, since it was chosen for another position.
fn make(move: Move) {
  seen = @journal
  _ = @saved.change(newest => newest == seen and newest.record(move))
}

pub fn predict(wins: Size) { make(@journal.predictions_with(wins)) }

pub fn play(card: Card) { make(:play(you, card)) }

pub fn bribe(pane: Pane) { make(:bribe(pane)) }

pub fn deal_again() { make(:next_deal) }

pub fn start(skill: Skill) { @saved.set(Journal { seed: random_seed(), skill }) }

task move_rivals {
  restart on @journal

  await sleep(pause())
  if @journal.automatic_move() is some(move) { make(move) }
}

// There has to be time to read a finished round, and then to watch the light move.
fn pause() -> Duration {
  if @board.is_full() { 1800ms } else if @board.plays.is_empty() { 1400ms } else { 700ms }
}
