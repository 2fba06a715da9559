ol, ul { display: grid; grid-template-columns: repeat(4, minmax(0, 1fr)); gap: 0.25rem; margin: 0 0 0.3rem; padding: 0; list-style: none }
li { margin: 0 }
h3, small { display: block; margin: 0; color: var(--muted-foreground); font-size: 0.8rem; font-weight: 400; line-height: 1.3 }
.leader { color: var(--brass); font-weight: 700 }

.card-chip { display: grid; overflow: hidden; border-radius: 0.35rem; line-height: 1.25; text-align: center }
b { background: var(--tint-deep); color: #fff; font-size: 0.85rem }
b :global(.emblem) { fill: currentColor }
i { background: var(--paper); color: var(--tint-deep); font-size: 0.8rem; font-weight: 700 }
