/* This is the page's usual layout. try_bar.css has the two for a try that shows the rivals' cards. */
.page { --masthead-height: 3.2rem; display: grid; grid-template: auto 1fr / minmax(0, 1fr) 24.5rem; gap: 0 1rem; max-width: 110rem; min-height: 100dvh; margin: auto; padding: 0 1rem; background: none; color: inherit }

main { display: flex; flex-direction: column; height: calc(100dvh - var(--masthead-height)); min-height: min-content }
main > :global(.room) { flex: 1 }
aside { display: grid; align-content: start; gap: 0.6rem; padding-bottom: 0.6rem }

/* The tables go below the hand, and the room leaves space for the first to show. */
@media (max-width: 62rem) {
  .page { display: block; padding: 0 0.5rem }

  /* With no box of its own to stay in, a try's bar sticks to the window all the way down. */
  main { display: contents }
  main > :global(.room) { height: clamp(23rem, 100svh - var(--around-room, 24rem), 33rem) }
  aside { grid-template-columns: repeat(auto-fit, minmax(min(23rem, 100%), 1fr)); align-items: start }
}
