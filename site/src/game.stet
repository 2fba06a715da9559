// The game that's in the room, and the pace at which its rivals play.
import ./real
import ./rules/afternoon { Move }
import ./rules/cards { Card }
import ./rules/glass { Pane }
import ./rules/seats { you }

pub live journal = real.journal
pub live afternoon = @journal.replay()
pub live deal = @afternoon.deal
pub live board = @deal.board
pub live stage = @deal.stage()
pub live is_paused = not @deal.waits_for_you() and @stage != :scored

// A view that has this as its key starts over with each deal.
pub live deal_key = (@journal.seed, @afternoon.deal_number())

// Returns false if the move wasn't made.
fn make(move: Move) -> ignorable Bool { real.make(move) }

pub fn predict(wins: Size) { make(@journal.predictions_with(wins)) }

pub fn play(card: Card) { make(:play(you, card)) }

pub fn bribe(pane: Pane) { make(:bribe(pane)) }

pub fn deal_again() { make(:next_deal) }

task move_rivals {
  restart on @journal

  await sleep(pause())
  _ = end_pause()
}

// Makes the move that the game has paused for, and returns false if none was made.
fn end_pause() -> Bool { @journal.automatic_move() is some(move) and make(move) }

pub fn hurry() {
  while end_pause() {}
}

// There has to be time to read a finished round, and then to watch the light move.
fn pause() -> Duration {
  if @board.is_full() { 1800ms } else if @board.plays.is_empty() { 1400ms } else { 700ms }
}
