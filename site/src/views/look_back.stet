// A scored deal with its cards turned over, one step at a time.
import icons { Icon }
import widgets/shortcuts
import ../detour
import ../game
import ../past_deal { PastDeal, Step }
import ../rules/seats { Seat, all_seats }
import ../words
import ./detour_bar { DetourBar }
import ./emblem { LightName, tint_of }
import ./open_hand { OpenHand }
import ./portrait { Portrait }
import ./tally { Tally }

// Each command's id is the number of steps that it takes.
const step_keys: List<shortcuts.Command<Int>> = [
  shortcuts.Command { id: -1, label: "Previous", keys: "left" },
  shortcuts.Command { id: 1, label: "Next", keys: "right" },
]

var listener = shortcuts.Listener()

// The whole page hears keys for this, so that they work wherever the focus is.
pub fn step_by_key(key: KeyEvent) {
  if detour.is_looking and @listener.press(key, step_keys) is some(steps) { detour.step_by(steps) }
}

pub view LookBack(past: PastDeal, step: Step) {
  // On a phone, the scores that lead here are far down the page.
  task come_into_view { Window.scroll("html", 0, 0) }

  <DetourBar><p>"Looking back at deal {past.number + 1}"</p></DetourBar>
  <section class="look" aria-label="Looking back">
    <header>
      <div class="step" role="status" tabindex="-1" autofocus>
        <h2>{words.step_title(step, past.last_step())}</h2>
        <p>{words.step_summary(game.board)}</p>
        if past.bribe_at(step) is some(pane) {
          <p class="bribed">"You bribed the cat for {pane.label}."</p>
        }
      </div>
      // At either end a button keeps the focus, which it would lose if it were disabled.
      <div class="controls">
        <button aria-disabled={step == 0} on.click={detour.step_by(-1)}>
          <Icon name={icons.arrow_left}/>"Previous"
        </button>
        <button aria-disabled={step == past.last_step()} on.click={detour.step_by(1)}>
          "Next"<Icon name={icons.arrow_right}/>
        </button>
        <button class="primary" on.click={detour.try_again()}>"Try again from here"</button>
      </div>
    </header>
    for seat in all_seats { <SeatAtStep past={past} step={step} seat={seat}/> }
    if step > 0 {
      <p class="legend">"× couldn’t be played. Tallies are after this round."</p>
    }
  </section>
}

view SeatAtStep(past: PastDeal, step: Step, seat: Seat) {
  live holding = past.holding(step, seat)
  live tricks = past.tricks_through(step)
  live has_led = @tricks.last()?.plays.first()?.seat == seat
  live has_won = @tricks.last()?.winner == seat

  <div class="held-by seat-{seat} tint-{tint_of(@holding.light)}" class.winner={@has_won}>
    <div class="portrait"><Portrait seat={seat}/></div>
    <div class="caption">
      <h3>{words.name_of(seat)}</h3>
      <LightName light={@holding.light}/>
      <Tally seat={seat} won={@tricks.count(trick => trick.winner == seat)}/>
    </div>
    <OpenHand
      holding={@holding}
      mark={card_mark(@has_led, @has_won)}
      aria-label={words.name_of(seat)}
    />
  </div>
}

table card_mark(has_led: Bool, has_won: Bool) -> Str {
  true  | true  => "Led, won"
  true  | false => "Led"
  false | true  => "Won"
  false | false => "Played"
}
