// A hand that's turned face up, in its owner's light.
import ../past_deal { Holding }
import ../rules/glass { tint }
import ./card_face { TaggedCard }

// `mark` goes under the card that was played.
pub view OpenHand(holding: Holding, mark: Str = "", ...ul) {
  <ul class="open-hand" ...>
    for card in holding.hand key card.id() {
      <li class.chosen={holding.played == card} class.barred={holding.barred.has(card)}>
        <TaggedCard card={card} color={tint(holding.light, card.ink)}/>
        if holding.played == card {
          <b class="mark">{mark}</b>
        } else if holding.barred.has(card) {
          <b class="mark" role="img" aria-label="Couldn’t be played">"×"</b>
        }
      </li>
    }
  </ul>
}
