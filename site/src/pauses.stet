// The pace at which the rivals play.
import ./detour
import ./game
import ./moves

pub live is_paused = game.deal.is_paused()

// Outside a look, the game never stands still unless it's waiting for the player.
tested claim if @is_paused and not detour.is_looking { move_rivals.running }

task move_rivals {
  run while @is_paused and not detour.is_looking
  restart on game.journal

  // A move can be dropped and leave the game as it was, as when the save turns out to be damaged.
  loop {
    await sleep(pause())
    moves.end_pause()
  }
}

// There has to be time to read a finished round, and then to watch the light move.
fn pause() -> Duration {
  if game.board.is_full() { 1800ms } else if game.board.plays.is_empty() { 1400ms } else { 700ms }
}
