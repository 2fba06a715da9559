.face { display: block; width: 100%; height: auto; border-radius: 8% / 5.7%; box-shadow: 0 4px 12px #000a }
.face * { transition: fill 1.1s ease-in-out }
.paper { fill: var(--paper) }
.glass { fill: var(--tint) }
.pieces { fill: #fff3; stroke: #1a142066; stroke-width: 1.2 }
.frame { fill: none; stroke: var(--lead); stroke-width: 2.5; stroke-linejoin: round }
.roundel { fill: var(--tint-deep); stroke: var(--lead); stroke-width: 2.5 }
.suit { fill: var(--paper); stroke: var(--lead); stroke-width: 1.5; stroke-linejoin: round }
text { text-anchor: middle; user-select: none }
.rank { fill: #fff; font: 700 42px "Palatino Linotype", Palatino, "Times New Roman", serif }
.ink path { fill: var(--tint); stroke: var(--tint-deep); stroke-width: 1.5 }
.ink text { fill: var(--tint-deep); font-size: 15px; font-style: italic; font-weight: 700 }
