.page { display: grid; grid-template: auto 1fr / minmax(0, 1fr) 24.5rem; gap: 0 1rem; max-width: 110rem; min-height: 100dvh; margin: auto; padding: 0 1rem; background: none; color: inherit }

main { display: flex; flex-direction: column; height: calc(100dvh - 3.2rem); min-height: min-content }
main > :global(.room) { flex: 1 }
/* The cat's offer keeps below any rivals' cards. */
main:has(> :global(.their-cards)) { --offer-top: 11.6rem }
aside { display: grid; align-content: start; gap: 0.6rem; padding-bottom: 0.6rem }

/* The tables go below the hand, and the room leaves space for the first to show. */
@media (max-width: 62rem) {
  .page { display: block; padding: 0 0.5rem }

  /* With no box of its own to stay in, a try's bar sticks to the window all the way down. */
  main { display: contents }
  main > :global(.room) { height: clamp(23rem, 100svh - 24rem, 33rem) }
  aside { grid-template-columns: repeat(auto-fit, minmax(min(23rem, 100%), 1fr)); align-items: start }
}

/* The room gives up some of its height to the rivals' cards. */
main:has(> :global(.their-cards)) > :global(.room) { min-height: 20rem }

@media (34rem < width <= 62rem) {
  main:has(> :global(.their-cards)) > :global(.room) { height: clamp(23rem, 100svh - 41rem, 33rem) }
}

/* Where it still can't fit between their cards and the player's, it goes below them. Their three
   hands take up to three rows, or two from 65rem, or one from 80rem. */
@media (width <= 34rem), (width < 65rem) and (height < 64rem), (width < 80rem) and (height < 55rem), (height < 45rem) {
  main:has(> :global(.their-cards)) > :global(.room) { flex: 1 0 auto; order: 1; min-height: 23rem; margin-bottom: 0.6rem }

  @media (max-width: 62rem) {
    .page:has(:global(.their-cards)) { display: flex; flex-direction: column }
    main:has(> :global(.their-cards)) + aside { order: 1 }
  }
}
