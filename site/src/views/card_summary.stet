// This round's cards and the player's hand, in brief, for when a dialog covers them.
import ../game
import ../rules/cards { Card }
import ../rules/glass { Color, tint }
import ../rules/seats { you }
import ../words
import ./emblem { Emblem }

pub view CardSummary() {
  if not game.board.plays.is_empty() {
    <ol class="round-cards" aria-label="Played this round">
      for at, play in game.board.plays {
        <li>
          <small class.leader={at == 0}>
            "{words.name_of(play.seat)} "
            if at == 0 { "led " }
          </small>
          <Chip card={play.card} color={play.color}/>
        </li>
      }
    </ol>
  }
  <h3>"Your hand"</h3>
  <ul class="held-cards">
    for card in game.deal.hands[you] key card.id() {
      <li><Chip card={card} color={tint(game.board.light_on(you), card.ink)}/></li>
    }
  </ul>
}

view Chip(card: Card, color: Color) {
  <div class="card-chip tint-{color.name}">
    <b><span aria-hidden="true"><Emblem color={color}/></span>" {color.label} {card.rank} "</b>
    <i class="tint-{card.ink.name}">"{card.ink.name} ink"</i>
  </div>
}
