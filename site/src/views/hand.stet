// The player's cards, each with the colors that it will show in the next few rounds.
import icons { Icon }
import ../game
import ../journal { Journal }
import ../moves
import ../pauses
import ../rules/cards { Card }
import ../rules/glass { Color, Pane, tint }
import ../rules/seats { you }
import ../words
import ./card_face { TaggedCard }
import ./emblem { Emblem, tint_of }

live light = game.board.light_on(you)
live choices = game.deal.choices(you)
live is_your_turn = game.stage == :playing(you)

// After three more rounds, the panes come around again.
live rounds_ahead = (game.board.rounds - game.board.round() - 1).clamp(0, Pane.all.size - 1)

// A refusal is only true of the game that it was given in.
data Refusal { text: Text, given_in: Journal }

var refusal: Refusal? = none
var refusal_count = 0

pub fn try_to_play(card: Card) {
  if @choices.has(card) { return moves.play(card) }
  if @is_your_turn and game.board.led() is some(led) {
    refuse(
      "That card is {tint(@light, card.ink).name} in this light, and you must follow {led.name}."
    )
  }
}

action refuse(text: Text) {
  restart if running

  @refusal = Refusal { text, given_in: game.journal }
  @refusal_count += 1
  await sleep(5s)
  @refusal = none
}

pub view Hand() {
  <section
    class="hand tint-{tint_of(@light)}"
    class.your-turn={@is_your_turn}
    aria-label="Your hand"
  >
    // This keeps the focus when Hurry goes, so that the cards are the next stop.
    <div class="messages" tabindex="-1">
      <p class="prompt" role="status">{words.status(game.afternoon)}</p>
      if @refusal is some(refusal) and refusal.given_in == game.journal {
        // The key has a screen reader announce each press, even if the words are the same.
        <p class="refusal" role="alert" key={@refusal_count}>{refusal.text}</p>
      }
      if pauses.is_paused {
        <button class="plain pill hurry" on.click={moves.hurry()}>
          <Icon name={icons.fast_forward}/>"Hurry"
        </button>
      }
    </div>
    <ul tabindex="-1" key={game.deal_key}>
      for card in game.deal.hands[you] key card.id() {
        <li>
          <HeldCard card={card}/>
          <Forecast ink={card.ink}/>
        </li>
      }
    </ul>
  </section>
}

view HeldCard(card: Card) {
  live color = tint(@light, card.ink)

  <button
    class="plain"
    aria-label={words.card_label(card, @color)}
    aria-disabled={not @choices.has(card)}
    on.click={try_to_play(card)}
  >
    <TaggedCard card={card} color={@color}/>
  </button>
}

view Forecast(ink: Color) {
  <p class="forecast">
    if @rounds_ahead > 0 { <span>"next"</span> }
    for ahead in 1..=@rounds_ahead {
      <Emblem color={tint(game.board.schedule.light_on(you, game.board.round() + ahead), ink)}/>
    }
  </p>
}
