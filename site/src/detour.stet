// A look back at a scored deal, or a second try of it. The real afternoon waits meanwhile.
import ./game
import ./past_deal { PastDeal, Step, is_beginning, step_of }
import ./real
import ./second_try { SecondTry }

pub type Detour = look(past: PastDeal, step: Step) | second_try(SecondTry)

fn Detour.past(self) -> PastDeal {
  match self {
    :look(past, _) => past
    :second_try(attempt) => attempt.past
  }
}

var begun: Detour? = none

// A detour shows the rivals' cards, so it only lasts while the real afternoon has scored its deal.
pub live current = if @begun is some(it) and is_real(it.past()) { @begun } else { none }
pub live is_looking = @current is some(:look(_, _))

fn is_real(past: PastDeal) -> Bool { PastDeal.find(real.journal, past.number) == past }

task forget_lapsed_detour {
  run while @begun is not none and @current is none

  @begun = none
}

// A view that has this as its key starts over with each look.
pub var looks_opened = 0

pub fn look_back(number: Size) {
  real.catch_up()
  past = PastDeal.find(real.journal, number) else return
  open_look(past, 0)
}

// `round` counts from 0, as on a Board. A look turns over the rivals' cards, so even a finished
// round has to wait until its deal has been scored at the table.
pub fn can_open_round(round: Size) -> Bool {
  is_scored = game.afternoon.deal_number() < real.results.size
  is_finished = round < game.board.round()
  is_scored and (is_finished or (@is_looking and round < game.board.rounds))
}

pub fn open_round(round: Size) {
  if not can_open_round(round) { return }

  // The deal is found before catching up, since another tab may have put a new one in its place.
  past = PastDeal.find(real.journal, game.afternoon.deal_number()) else return
  real.catch_up()
  if is_real(past) { open_look(past, step_of(round)) }
}

fn open_look(past: PastDeal, step: Step) {
  // However a look is asked for, it only opens on a deal that the real afternoon has scored.
  proved require is_beginning(past.journal, real.journal)

  @begun = :look(past, step)
  @looks_opened += 1
}

pub fn step_by(steps: Int) {
  if @current is some(:look(past, step)) and 0 <= step + steps <= past.last_step() {
    @begun = :look(past, step + steps)
  }
}

pub fn try_again() {
  if @current is some(:look(past, step)) { show_try(SecondTry(past, step)) }
}

pub fn show_try(attempt: SecondTry) { @begun = :second_try(attempt) }

pub fn go_back() {
  real.catch_up()
  @begun = none
}
