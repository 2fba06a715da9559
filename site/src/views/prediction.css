.numbers { display: grid; grid-auto-flow: column; grid-auto-columns: minmax(0, 2.3rem); gap: min(0.3rem, 0.6cqw) }
.numbers button { height: 2.3rem; min-width: 0; min-height: 0; padding: 0; border: 1px solid #e9c27a88; border-radius: 2rem; background: var(--wall); font-size: 1.15rem; font-weight: 700 }
.numbers button:hover { background: var(--rule) }
.numbers button[aria-pressed="true"] { background: var(--brass); color: var(--lead) }
.stakes { max-width: 23rem; margin: 0; color: var(--muted-foreground); font-size: 0.9rem; line-height: 1.25 }
.welcome { max-width: 21rem; margin: 0; color: var(--brass); font-size: min(0.95rem, 4cqw); font-style: italic; line-height: 1.25; text-wrap: balance }
