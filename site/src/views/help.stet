// The rules, in the player's words.
import widgets/dialog
import ../rules/cards { Card }
import ../rules/glass { Light, tint }
import ../rules/scoring { bribe_cost, exact_bonus, penalty_per_miss, points_per_win }
import ./card_face { CardFace }
import ./emblem { LightName }
import ./save_notices { FailureNotices }

const example = Card { ink: :gold, rank: 5 }
const example_lights: List<Light> = [:through(:ruby), :through(:amber), :through(:sapphire)]

pub view Help(on.close) {
  <dialog.Dialog class="help" aria-label="The rules" on.close={on.close()}>
    // The heading takes the focus, so that a short window doesn't open scrolled to the button.
    <h2 tabindex="-1" autofocus>"One card, in three lights"</h2>
    <div class="example">
      for at, light in example_lights key at {
        <figure>
          <CardFace card={example} color={tint(light, example.ink)}/>
          <figcaption><LightName light={light}/></figcaption>
        </figure>
      }
    </div>
    <Rules/>
    <FailureNotices/>
    <footer><button class="primary" on.click={on.close()}>"Back to the table"</button></footer>
  </dialog.Dialog>
}

view Rules() {
  <ul>
    <li>
      <b>"Light makes the suit. "</b>
      "A card’s color is its ink, seen through the pane above its owner. "
      "The panes drift one seat clockwise after every round."
    </li>
    <li>
      <b>"Follow the led color "</b>
      "whenever you hold it in your light. The highest card of that color wins the round, "
      "or the earlier of two that tie, and the winner leads next."
    </li>
    <li>
      <b>"Predict your wins "</b>
      "before each of the four deals. If you’re exactly right, you gain {exact_bonus} points, "
      "and {points_per_win} more for each win. Otherwise you lose {penalty_per_miss} for each win you’re off."
    </li>
    <li>
      <b>"Bribe the cat "</b>
      "once a deal, for {bribe_cost} points, before you predict or on your turn. "
      "He blocks one pane, and cards under it show their plain ink. "
      "His shade can change which cards may be played, even in the middle of a round."
    </li>
    <li>
      <b>"Look ahead. "</b>
      "The marks under each card are its next colors. "
      "The schedule also keeps the cards of past rounds, with any changed ink in brackets. "
      "An arrow points at the card that was led, and a ring is around the one that won."
    </li>
    <li>
      <b>"Hurry "</b>
      "skips the pauses up to your next turn, or to the deal’s result. Your rivals play just the same."
    </li>
    <li>
      <b>"Look back "</b>
      "at any scored deal, from the scores or the panel that ends it, to see all four hands. "
      "Step through its rounds with Previous and Next, or the arrow keys."
    </li>
    <li>
      <b>"Press a round "</b>
      "in the schedule to look back at it straight away, once its deal has been scored. "
      "During a look you can press any round. "
      "In a second try, pressing a finished one ends the try, and shows how it went at the table."
    </li>
    <li>
      <b>"Try again from here "</b>
      "lets you play on from any step, with the hint and the cat, and it doesn’t count. "
      "Your rivals think just as they did, and “Show their cards” turns their hands over. "
      "The real game waits until you press “Back to the afternoon”."
    </li>
  </ul>
}
