// The game that's on the page, and the pace at which its rivals play. It's the real afternoon,
// unless the player has made a detour to a deal that's over.
import ./journal { Journal }
import ./past_deal { PastDeal, Step, is_beginning }
import ./real
import ./rivals/strategy { choose_card, choose_prediction }
import ./rules/afternoon { Move }
import ./rules/cards { Card }
import ./rules/deal { Deal }
import ./rules/glass { Pane }
import ./rules/seats { you }
import ./second_try { SecondTry }

pub type Detour = look(past: PastDeal, step: Step) | second_try(SecondTry)

fn Detour.past(self) -> PastDeal {
  match self {
    :look(past, _) => past
    :second_try(attempt) => attempt.past
  }
}

var begun: Detour? = none

// A detour shows the rivals' cards, so it only lasts while the real afternoon has scored its deal.
pub live detour = if @begun is some(it) and is_real(it.past()) { @begun } else { none }

fn is_real(past: PastDeal) -> Bool { PastDeal.find(real.journal, past.number) == past }

task forget_lapsed_detour {
  run while @begun is not none and @detour is none

  @begun = none
}

pub live journal: Journal = match @detour {
  some(:look(past, step)) => past.table_at(step)
  some(:second_try(attempt)) => attempt.journal
  none => real.journal
}

pub live afternoon = @journal.replay()
pub live deal = @afternoon.deal
pub live board = @deal.board
pub live stage = @deal.stage()
pub live is_looking = @detour is some(:look(_, _))
pub live is_paused = is_a_pause(@deal)

fn is_a_pause(deal: Deal) -> Bool { not deal.waits_for_you() and deal.stage() != :scored }

// A view that has this as its key starts over with each deal.
pub live deal_key = (@journal.seed, @afternoon.deal_number())

// A view that has this as its key starts over with each look.
pub var looks_opened = 0

pub fn look_back(number: Size) {
  real.catch_up()
  past = PastDeal.find(real.journal, number) else return
  open_look(past, 0)
}

// Rounds count from 1. A look turns over the rivals' cards, so even a finished round has to wait
// until its deal has been scored at the table.
pub fn can_open_round(round: Step) -> Bool {
  last = if @is_looking { @board.rounds } else { @board.round() }
  @afternoon.deal_number() < real.results.size and 1 <= round <= last
}

pub fn open_round(round: Step) {
  if not can_open_round(round) { return }

  // The deal is found before catching up, since another tab may have put a new one in its place.
  past = PastDeal.find(real.journal, @afternoon.deal_number()) else return
  real.catch_up()
  if is_real(past) { open_look(past, round) }
}

fn open_look(past: PastDeal, step: Step) {
  // However a look is asked for, it only opens on a deal that the real afternoon has scored.
  proved require is_beginning(past.journal, real.journal)

  @begun = :look(past, step)
  @looks_opened += 1
}

pub fn step_by(steps: Int) {
  if @detour is some(:look(past, step)) and 0 <= step + steps <= past.last_step() {
    @begun = :look(past, step + steps)
  }
}

pub fn try_again() {
  if @detour is some(:look(past, step)) { @begun = :second_try(SecondTry(past, step)) }
}

pub fn go_back() {
  real.catch_up()
  @begun = none
}

fn make(move: Move) {
  match @detour {
    some(:look(_, _)) => {}
    some(:second_try(attempt)) => _ = make_in_try(attempt, move)
    none => {
      var next = copy real.journal
      if next.record(move) { go_on_to(next) }
    }
  }
}

fn make_in_try(take attempt: SecondTry, move: Move) -> Bool {
  if not attempt.record(move) { return false }
  @begun = :second_try(attempt)
  true
}

// `next` is the real afternoon, some moves on. Those may have taken long to work out, so they're
// dropped if it turns out that anything else has happened meanwhile, here or in another tab.
action go_on_to(next: Journal) {
  skip if running

  // No thinking comes between hearing the other tabs and saving.
  claim never uses choose_card
  claim never uses choose_prediction

  seen = real.journal
  await real.hear_other_tabs()
  if @detour is none and real.journal == seen { real.go_on(next) }
}

pub fn predict(wins: Size) {
  // A held key mustn't have the rivals think again and again.
  if not go_on_to.running { make(@journal.predictions_with(wins)) }
}

pub fn play(card: Card) { make(:play(you, card)) }

pub fn bribe(pane: Pane) { make(:bribe(pane)) }

pub fn deal_again() { make(:next_deal) }

// Outside a look, the game never stands still unless it's waiting for the player.
tested claim if @is_paused and not @is_looking { move_rivals.running }

task move_rivals {
  run while @is_paused and not @is_looking
  restart on @journal

  // A move can be dropped and leave the game as it was, as when the save turns out to be damaged.
  loop {
    await sleep(pause())
    if @journal.automatic_move() is some(move) { make(move) }
  }
}

pub action hurry() {
  skip if running

  await until not go_on_to.running
  while @detour is some(:second_try(attempt)) {
    move = attempt.journal.automatic_move() else return
    if not make_in_try(attempt, move) { return }
  }

  // The real moves are saved together, so that they aren't drawn and heard one by one.
  var next = copy real.journal
  while next.automatic_move() is some(move) and next.record(move) {
    if not is_a_pause(next.replay().deal) { return go_on_to(next) }
  }
}

// There has to be time to read a finished round, and then to watch the light move.
fn pause() -> Duration {
  if @board.is_full() { 1800ms } else if @board.plays.is_empty() { 1400ms } else { 700ms }
}
