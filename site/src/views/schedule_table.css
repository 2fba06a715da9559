.past { display: inline-flex; align-items: center; gap: 0.15em; padding: 0 0.3em; border-radius: 1rem; color: var(--muted-foreground) }
.won { box-shadow: inset 0 0 0 1px var(--brass); color: var(--paper) }
.led::before { content: ""; width: 0.45em; height: 0.7em; background: var(--paper); clip-path: polygon(0 0, 100% 50%, 0 100%) }
small { font-size: min(0.7rem, 0.9em) }
