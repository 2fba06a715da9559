.page { display: grid; grid-template: auto 1fr / minmax(0, 1fr) 24.5rem; gap: 0 1rem; max-width: 110rem; min-height: 100dvh; margin: auto; padding: 0 1rem; background: none; color: inherit }

main { display: flex; flex-direction: column; height: calc(100dvh - 3.2rem); min-height: min-content }
main > :global(.room) { flex: 1 }
/* The cat's offer keeps below any rivals' cards. */
main:has(> :global(.their-cards)) { --offer-top: 11.6rem }
aside { display: grid; align-content: start; gap: 0.6rem; padding-bottom: 0.6rem }

/* The tables go below the hand, and the room leaves space for the first to show. */
@media (max-width: 62rem) {
  .page { display: block; padding: 0 0.5rem }

  /* With no box of its own to stay in, a try's bar sticks to the window all the way down. */
  main { display: contents }
  main > :global(.room) { height: clamp(23rem, 100svh - 24rem, 33rem) }
  aside { grid-template-columns: repeat(auto-fit, minmax(min(23rem, 100%), 1fr)); align-items: start }
}

/* A phone can't fit the room between the rivals' cards and the player's, so it goes below them. */
@media (max-width: 34rem) {
  .page:has(:global(.their-cards)) { display: flex; flex-direction: column }
  main:has(> :global(.their-cards)) > :global(.room) { flex: none; order: 1; margin-bottom: 0.6rem }
  main:has(> :global(.their-cards)) + aside { order: 1 }
}
