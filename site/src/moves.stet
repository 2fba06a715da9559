// The moves that can be made in the game that's on the page.
import ./detour
import ./game
import ./journal { Journal }
import ./real
import ./rivals/strategy { choose_card, choose_prediction }
import ./rules/afternoon { Move }
import ./rules/cards { Card }
import ./rules/deal { Deal }
import ./rules/glass { Pane }
import ./rules/seats { you }
import ./second_try { SecondTry }

fn make(move: Move) {
  match detour.current {
    some(:look(_, _)) => {}
    some(:second_try(attempt)) => _ = make_in_try(attempt, move)
    none => {
      var next = copy real.journal
      if next.record(move) { go_on_to(next) }
    }
  }
}

fn make_in_try(take attempt: SecondTry, move: Move) -> Bool {
  if not attempt.record(move) { return false }
  detour.show_try(attempt)
  true
}

// `next` is the real afternoon, some moves on. Those may have taken long to work out, so they're
// dropped if it turns out that anything else has happened meanwhile, here or in another tab.
action go_on_to(next: Journal) {
  skip if running

  // No thinking comes between hearing the other tabs and saving.
  claim never uses choose_card
  claim never uses choose_prediction

  seen = real.journal
  await real.hear_other_tabs()
  if detour.current is none and real.journal == seen { real.go_on(next) }
}

pub fn predict(wins: Size) {
  // A held key mustn't have the rivals think again and again.
  if not go_on_to.running { make(game.journal.predictions_with(wins)) }
}

pub fn play(card: Card) { make(:play(you, card)) }

pub fn bribe(pane: Pane) { make(:bribe(pane)) }

pub fn deal_again() { make(:next_deal) }

pub fn end_pause() {
  if game.journal.automatic_move() is some(move) { make(move) }
}

pub action hurry() {
  skip if running

  await until not go_on_to.running
  while detour.current is some(:second_try(attempt)) {
    move = attempt.journal.automatic_move() else return
    if not make_in_try(attempt, move) { return }
  }

  // The real moves are saved together, so that they aren't drawn and heard one by one.
  var next = copy real.journal
  while next.automatic_move() is some(move) and next.record(move) {
    if not is_a_pause(next.replay().deal) { return go_on_to(next) }
  }
}

fn is_a_pause(deal: Deal) -> Bool { not deal.waits_for_you() and deal.stage() != :scored }
