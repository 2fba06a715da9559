.face { display: block; width: 100%; height: auto; border-radius: 8% / 5.7%; box-shadow: 0 4px 12px #000a }
.face * { transition: fill 1.1s ease-in-out }
.paper { fill: var(--paper) }
.glass { fill: var(--tint) }
.pieces { fill: #fff3; stroke: #1a142066; stroke-width: 1.2 }
.frame { fill: none; stroke: var(--lead); stroke-width: 2.5; stroke-linejoin: round }
.roundel { fill: var(--tint-deep); stroke: var(--lead); stroke-width: 2.5 }
.suit { fill: var(--paper); stroke: var(--lead); stroke-width: 1.5; stroke-linejoin: round }
text { text-anchor: middle; user-select: none }
.rank { fill: #fff; font: 700 42px "Palatino Linotype", Palatino, "Times New Roman", serif }
.ink path { fill: var(--tint); stroke: var(--tint-deep); stroke-width: 1.5 }
.ink text { fill: var(--tint-deep); font-size: 15px; font-style: italic; font-weight: 700 }

.tagged { container: card / inline-size; display: block }
.ink-tag { display: none }

@container card (max-width: 4rem) {
  .ink-tag { position: relative; display: block; margin-top: -27cqw; padding: 0.2rem 0; border-radius: 0 0 8cqw 8cqw; background: var(--paper); color: var(--tint-deep); font-size: 0.75rem; font-weight: 700; line-height: 0.95; text-align: center }
}

@container card (max-width: 3.4rem) {
  .ink-tag span { display: block }
}
