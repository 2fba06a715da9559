// The game that's on the page. The saved journal is its only state, and every tab shares it.
import storage
import ./journal { Journal }
import ./rivals/strategy { Skill }
import ./rules/afternoon { Move }
import ./rules/cards { Card }
import ./rules/glass { Pane }
import ./rules/seats { you }

// The page shows this while nothing that can be read is saved.
var stand_in = Journal { seed: random_seed() }

live saved = storage.slot("afternoon", @stand_in)
pub live journal = @saved.value
pub live afternoon = @journal.replay()
pub live deal = @afternoon.deal
pub live board = @deal.board
pub live stage = @deal.stage()
pub live results = @afternoon.results()
pub live totals = @afternoon.totals()

// A view that has this as its key starts over with each deal.
pub live deal_key = (@journal.seed, @afternoon.deal_number())

fn random_seed() -> u32 { u32(Random.below(u32.max_value())) }

// If another tab has saved something that this one missed, this shows that game and returns false,
// since `next` was chosen without seeing it.
fn save(next: Journal) -> Bool {
  seen = @journal
  @saved.change(newest => {
    is_current = newest == seen
    if is_current { newest = next }
    is_current
  })
}

fn make(move: Move) {
  var next = copy @journal
  if next.record(move) { _ = save(next) }
}

pub fn predict(wins: Size) { make(@journal.predictions_with(wins)) }

pub fn play(card: Card) { make(:play(you, card)) }

pub fn bribe(pane: Pane) { make(:bribe(pane)) }

pub fn deal_again() { make(:next_deal) }

// Returns false, and keeps the saved game, if that isn't the one that was on the page.
pub fn start(skill: Skill) -> Bool { save(Journal { seed: random_seed(), skill }) }

// A save that can't be read may be a newer version's, so only the player can replace it.
task deal_first_afternoon {
  run while @saved.found is none and not @saved.is_unreadable

  _ = start(@journal.skill)
}

task move_rivals {
  restart on @journal

  await sleep(pause())
  if @journal.automatic_move() is some(move) { make(move) }
}

// There has to be time to read a finished round, and then to watch the light move.
fn pause() -> Duration {
  if @board.is_full() { 1800ms } else if @board.plays.is_empty() { 1400ms } else { 700ms }
}
