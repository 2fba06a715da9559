.past { display: inline-flex; align-items: center; gap: 0.15em; padding: 0 0.3em; border-radius: 1rem; color: var(--muted-foreground) }
.won { box-shadow: inset 0 0 0 1px var(--brass); color: var(--paper) }
.led::before { content: ""; width: 0.45em; height: 0.7em; background: var(--paper); clip-path: polygon(0 0, 100% 50%, 0 100%) }
small { font-size: min(0.7rem, 0.9em) }

/* A round's button is square and solid, so that it can't be taken for a winning card's ring. */
button { display: inline-flex; align-items: center; gap: 0.25em; width: auto; padding: 0 0.3em; border-radius: 0.25rem; background: #e9c27a33; color: var(--brass); font: inherit; cursor: pointer }
button:is(:hover, :focus-visible) { background: var(--brass); color: var(--lead) }
button :global(svg) { width: 1em; height: 1em }
.schedule :global(tr:has(.row-link:hover)) { background: #e9c27a1f }

/* Below the room there's space for rows that a finger can tell apart. */
@media (max-width: 62rem) {
  .schedule :global(td) { height: 1.6rem }
}

@media (forced-colors: active) {
  .won { outline: 1px solid CanvasText; outline-offset: -1px }
  .led::before { forced-color-adjust: none; background: CanvasText }
}
