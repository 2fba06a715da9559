// The way from a press to its move. Every move goes through `make`, which works it out on a draft
// of the game. A try's draft is then shown, and a real one goes to `real.save_moves`.
import ./detour
import ./journal { Journal }
import ./real
import ./rules/afternoon { Move }
import ./rules/cards { Card }
import ./rules/glass { Pane }
import ./rules/seats { you }
import ./second_try { SecondTry }

// The rivals only think once a request has been taken up, so one that's skipped costs nothing.
type Request = given(Move) | prediction(Size) | one_pause | all_pauses

pub fn predict(wins: Size) { make(:prediction(wins)) }

pub fn play(card: Card) { make(:given(:play(you, card))) }

pub fn bribe(pane: Pane) { make(:given(:bribe(pane))) }

pub fn deal_again() { make(:given(:next_deal)) }

pub fn end_pause() { make(:one_pause) }

pub action hurry() {
  skip if running

  // This is the one press that still makes sense after another move, so it waits its turn.
  await until not make.running
  make(:all_pauses)
}

action make(request: Request) {
  // Until a move is saved, the page shows the game before it. So a second press, or a held key,
  // was meant for a game that's about to go.
  skip if running

  var draft: Draft = match detour.current {
    some(:look(_, _)) => return
    some(:second_try(attempt)) => :second_try(attempt)
    none => :real(real.journal)
  }

  if not draft.carry_out(request) { return }
  match draft {
    :second_try(attempt) => detour.show_try(attempt)
    :real(next) => await real.save_moves(next)
  }
}

// A copy of the game that's being played. Hurry's moves all go in one, so that they aren't drawn
// and heard one by one.
type Draft = real(Journal) | second_try(SecondTry)

// Returns false if no move was made.
fn Draft.carry_out(edit self, request: Request) -> Bool {
  // The claim in app.stet about what's saved rests on this.
  claim if result and self is :real(next) {
    any Journal.record(journal, _) returned true { journal == next }
  }

  match request {
    :given(move) => @record(move)
    :prediction(wins) => @record(@journal().predictions_with(wins))
    :one_pause => @end_pause()
    :all_pauses => {
      while @end_pause() {
        if not @journal().replay().deal.is_paused() { return true }
      }

      false
    }
  }
}

// Plays a rival's card or gathers a round. Returns false if the game is waiting for the player.
fn Draft.end_pause(edit self) -> Bool {
  @journal().automatic_move() is some(move) and @record(move)
}

fn Draft.record(edit self, move: Move) -> Bool {
  match edit self {
    :real(journal) => journal.record(move)
    :second_try(attempt) => attempt.record(move)
  }
}

fn Draft.journal(self) -> read Journal {
  match self {
    :real(journal) => journal
    :second_try(attempt) => attempt.journal
  }
}
