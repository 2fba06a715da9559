// Tricks Under Colored Glass, a card game in which drifting sunlight changes the suits.
import ./detour
import ./journal { Journal }
import ./moves
import ./real
import ./rivals/strategy { choose_card, choose_prediction }
import ./rules/seats { you }
import ./sound
import ./views/glass_table { GlassTable }
import ./views/hand { Hand }
import ./views/look_back { LookBack, step_by_key }
import ./views/masthead { Masthead }
import ./views/room { Room }
import ./views/save_notices { SaveNotices }
import ./views/schedule_table { ScheduleTable }
import ./views/score_sheet { ScoreSheet }
import ./views/try_bar { TryBar }

// The rivals' moves are saved only in the very journal that they were chosen for.
claim before Journal.record(journal, move) {
  match move {
    :predict(_) => any Journal.predictions_with(asked, _) returned chosen {
      asked == journal and chosen == move
    }
    :play(seat, _) if seat != you => any Journal.automatic_move(asked) returned chosen {
      asked == journal and chosen == move
    }
    else => true
  }
}

// No handler goes around the journal to ask the strategy itself.
claim never uses choose_card except [Journal.automatic_move, Journal.advice]
claim never uses choose_prediction except [Journal.predictions_with, Journal.advice]

// The game is only saved by the one function that looks for a newer save first.
claim never uses Storage.set except [real.write, sound.toggle]

// What's saved is a new game, or one that has just accepted a move.
claim before real.write(next) {
  next.moves.is_empty() or any Journal.record(journal, _) returned true { journal == next }
}

// The real afternoon only changes by a move of its own or by starting a new one, and it waits while
// the player looks back or tries again.
claim never uses real.write except [real.write_moves, real.write_new_afternoon]
claim before real.write_moves(_) { detour.current is none }

// Every move is saved by the one function that first stops to hear the other tabs.
claim never uses real.write_moves except [real.save_moves]
claim never uses real.save_moves except [moves.make]
claim before real.write_moves(_) { real.hear_other_tabs returned _ }

view Page() {
  <div class="page dark" on.keydown={step_by_key(event)}>
    <Masthead/>
    <main>
      <SaveNotices/>
      // A try has a room of its own, so no hint, offer or chosen number passes to the real one.
      match detour.current {
        some(:look(past, step)) => <LookBack key={detour.looks_opened} past={past} step={step}/>
        some(:second_try(attempt)) => {
          <TryBar attempt={attempt}/>
          <Room/>
          <Hand/>
        }
        none => {
          // When a detour ends, the room takes the focus, unless its panel does.
          <Room autofocus={detour.looks_opened > 0}/>
          <Hand/>
        }
      }
    </main>
    <aside>
      <GlassTable/>
      <ScheduleTable/>
      <ScoreSheet/>
    </aside>
  </div>
}
