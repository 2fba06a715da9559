// Asks how many rounds the player will win.
import ../game
import ../moves
import ../rules/scoring { Outcome, Wins, bribe_cost, penalty_per_miss }

pub view Prediction() {
  var chosen: Wins? = none

  <section class="panel" aria-label="Your prediction">
    if game.afternoon.deal_number() == 0 {
      <p class="welcome">
        "The highest card of the led color wins a round. "
        "Then the light moves on, and your cards change color."
      </p>
    }
    <h2>"How many of the {game.board.rounds} rounds will you win?"</h2>
    <div class="numbers">
      for wins in 0..=game.board.rounds {
        <button aria-pressed={@chosen == wins} on.click={@chosen = wins}>"{wins}"</button>
      }
    </div>
    <p class="stakes">{stakes(@chosen)}</p>
    <button
      class="primary"
      disabled={@chosen is none}
      on.click={if @chosen is some(wins) { moves.predict(wins) }}
    >
      "Predict"
    </button>
  </section>
}

fn stakes(chosen: Wins?) -> Text {
  wins = chosen else return "Only an exact prediction gains points."
  bribed = game.board.schedule.nap is not none
  points = Outcome { predicted: wins, won: wins, bribed }.points()
  cost = if bribed { " and {bribe_cost} for the cat" } else { "" }
  "Gain {points} if you’re right, or lose {penalty_per_miss} for each win you’re off{cost}."
}
