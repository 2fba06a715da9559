// The game that's on the page. It's the real afternoon, unless the player has made a detour to a
// deal that's over. moves.stet plays it, and pauses.stet keeps the rivals going.
import ./detour
import ./journal { Journal }
import ./real

pub live journal: Journal = match detour.current {
  some(:look(past, step)) => past.table_at(step)
  some(:second_try(attempt)) => attempt.journal
  none => real.journal
}

pub live afternoon = @journal.replay()
pub live deal = @afternoon.deal
pub live board = @deal.board
pub live stage = @deal.stage()

// A view that has this as its key starts over with each deal.
pub live deal_key = (@journal.seed, @afternoon.deal_number())
