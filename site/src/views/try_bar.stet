// What's above the room during a second try: its bar, and the rivals' cards if they're asked for.
import ../past_deal { held_in }
import ../rules/seats { all_seats, you }
import ../second_try { SecondTry }
import ../words
import ./detour_bar { DetourBar }
import ./emblem { LightName }
import ./open_hand { OpenHand }

pub view TryBar(attempt: SecondTry) {
  // Every try starts from a look, so this view is new each time.
  var shows_cards = false
  live deal = attempt.journal.replay().deal

  // The switch can be reached from anywhere on the page, and the four hands are at its top.
  task bring_hands_into_view {
    run while @shows_cards

    Window.scroll("html", 0, 0)
  }

  <DetourBar>
    <p tabindex="-1" autofocus>"Second try: this doesn't count"</p>
    <label>
      <input type="checkbox" role="switch" checked={edit @shows_cards}/>"Show their cards"
    </label>
  </DetourBar>
  if @shows_cards {
    <section class="their-cards" aria-label="Your rivals’ cards">
      for seat in all_seats if seat != you {
        holding = held_in(@deal, seat)
        <div class="rival seat-{seat}">
          <h2>"{words.name_of(seat)} " <LightName light={holding.light}/></h2>
          <OpenHand holding={holding} aria-label={words.name_of(seat)}/>
        </div>
      }
    </section>
  }
}
