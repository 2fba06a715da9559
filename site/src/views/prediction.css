.numbers { display: flex; flex-wrap: wrap; justify-content: center; gap: 0.3rem }
.numbers button { width: 2.3rem; height: 2.3rem; min-height: 0; padding: 0; border: 1px solid #e9c27a88; border-radius: 50%; background: var(--wall); font-size: 1.15rem; font-weight: 700 }
.numbers button:hover { background: var(--rule) }
.numbers button[aria-pressed="true"] { background: var(--brass); color: var(--lead) }
.stakes { margin: 0; color: var(--muted-foreground); font-size: 0.9rem }
.welcome { max-width: 21rem; margin: 0; color: var(--brass); font-size: 0.95rem; font-style: italic; line-height: 1.25; text-wrap: balance }
