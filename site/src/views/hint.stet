// A hint for the move that the player has to make now.
import icons { Icon }
import ../game
import ../rivals/decisions { Advice }
import ../rules/glass { tint }
import ../rules/seats { you }

// This needs a key that changes with each move, so that a hint doesn't outlast its position.
pub view Hint() {
  var advice: Advice? = none

  if game.deal.waits_for_you() {
    <div class="hint" role="status">
      match @advice {
        some(given) => <p class="pill filled">{wording(given)}</p>
        none => <button class="plain pill" on.click={@advice = game.journal.advice()}>
          <Icon name={icons.lightbulb}/>"Hint"
        </button>
      }
    </div>
  }
}

fn wording(advice: Advice) -> Text {
  match advice {
    :predict(wins) => "Try predicting {wins}."
    :play(card) => {
      color = tint(game.board.light_on(you), card.ink)
      "Try the {color.name} {card.rank} in {card.ink.name} ink."
    }
  }
}
