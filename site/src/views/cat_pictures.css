svg { display: block; width: 100%; overflow: visible; stroke-linecap: round; stroke-linejoin: round }

.sitting { filter: drop-shadow(0 3px 5px #000c) }
.fur { fill: #e0914a; stroke: var(--lead); stroke-width: 1.6 }
.bib { fill: var(--paper) }
.pink { fill: #b8544f }
.iris { fill: #d9ef9b; stroke: var(--lead); stroke-width: 1.2 }
.line { fill: none; stroke: var(--lead); stroke-width: 1.8 }
.stripes { stroke: #a85a24; stroke-width: 2.6 }
.whiskers { stroke: var(--paper); stroke-width: 0.9 }
.eyes { transform-origin: 48px 32px; animation: blink 6s infinite }
.tail { transform-origin: 68px 93px; animation: sway 2.4s ease-in-out infinite alternate }

.sleeping { fill: #0b070f; filter: drop-shadow(0 0 2px #fff3cf) drop-shadow(0 0 12px #fff3cf88) }
.sleeping .tail { transform-origin: 95px 62px }
.body { transform-origin: 60px 74px; animation: breathe 2s ease-in-out infinite alternate }
.lids { fill: none; stroke: var(--brass); stroke-width: 1.8 }
text { fill: var(--paper); font-size: 16px; font-style: italic }

@keyframes blink { 94%, to { scale: 1 } 97% { scale: 1 0.1 } }
@keyframes sway { to { rotate: -12deg } }
@keyframes breathe { to { scale: 1 1.05 } }
