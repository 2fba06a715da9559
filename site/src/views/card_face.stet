// A card is drawn as a little window in the color that it shows, with its ink printed below.
import ../rules/cards { Card }
import ../rules/glass { Color }
import ../words
import ./emblem { outline }

const arch = "M8 112V52Q8 18 50 6Q92 18 92 52V112Z"

const pale_pieces =
  "M50 62L8 52Q8 36 17 25ZM50 62V6Q72 12 83 25ZM50 62L92 52V84ZM50 62L8 112V84ZM50 62L92 112H50Z"

pub view CardFace(card: Card, color: Color) {
  <svg
    class="face tint-{color.name}"
    viewBox="0 0 100 140"
    role="img"
    aria-label={words.card_label(card, color)}
  >
    <rect class="paper" width="100" height="140" rx="8"/>
    <path class="glass" d={arch}/>
    <path class="pieces" d={pale_pieces}/>
    <path class="frame" d={arch}/>
    <circle class="roundel" cx="50" cy="48" r="26"/>
    <text class="rank" x="50" y="62">"{card.rank}"</text>
    <path class="suit" d={outline(color)} transform="translate(50 93) scale(1.3)"/>
    <g class="ink tint-{card.ink.name}">
      <path d={outline(card.ink)} transform="translate(17 126) scale(0.7)"/>
      <text x="60" y="131">"{card.ink.name} ink"</text>
    </g>
  </svg>
}

// A small card's own print is too fine, so a tag goes over it.
pub view TaggedCard(card: Card, color: Color) {
  <span class="tagged">
    <CardFace card={card} color={color}/>
    <span class="ink-tag tint-{card.ink.name}" aria-hidden="true">
      "{card.ink.name} " <span>"ink"</span>
    </span>
  </span>
}
