.past { display: inline-flex; align-items: center; gap: 0.2rem; padding: 0 0.35rem; border-radius: 1rem; color: var(--muted-foreground) }
.won { box-shadow: inset 0 0 0 1px var(--brass); color: var(--paper) }
small { font-size: 0.7rem }
