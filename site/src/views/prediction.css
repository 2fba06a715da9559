.numbers { display: flex; flex-wrap: wrap; justify-content: center; gap: 0.3rem }
.numbers button { width: 2.3rem; height: 2.3rem; min-height: 0; padding: 0; border-radius: 50%; font-size: 1.15rem; font-weight: 700 }
.numbers button[aria-pressed="true"] { background: var(--brass); color: var(--lead) }
.stakes { margin: 0; color: var(--muted-foreground); font-size: 0.9rem }
