label { display: flex; align-items: center; gap: 0.4rem; min-height: 1.5rem; margin: 0 0.4rem 0 0; font-size: 0.95em }

.their-cards { --card-width: 2.6rem; display: flex; flex-wrap: wrap; justify-content: center; gap: 0.1rem 0.8rem; margin-bottom: 0.2rem; font-size: 0.9rem }
.rival { flex: 1 1 17.5rem; min-width: 0; max-width: 22rem }
h2 { margin: 0 0 1px; font-size: inherit; line-height: 1.15 }
h2 :global(.light-name) { margin-left: 0.3rem; font-weight: 400 }

/* A hand keeps its height when it runs out, so that the room stays still. */
.rival :global(.open-hand) { gap: 2px; min-height: 4.8rem }

/* From a laptop's width up, the three hands share one row, which leaves space for the room. */
@media (min-width: 80rem) {
  .their-cards { flex-wrap: nowrap }
}

@media (max-width: 34rem) {
  label { order: 1; flex: 100% }
}

/* With their cards showing, the page has one of two layouts. The room lies between their hands and
   the player's if the window is tall enough for that, and otherwise below all four.

     The window's width   Their hands take   The room lies between from a height of
     up to 34rem          up to 3 rows       never
     under 65rem          up to 3 rows       64rem
     under 80rem          up to 2 rows       55rem
     80rem or more        1 row              45rem

   These sizes were measured with the ordinary font, and include the gap below each part. */
:global(main):has(> .their-cards) {
  --bar-height: 2.3rem;
  --row-height: 6.1rem; /* a rival's name and cards */

  /* The cat's offer keeps below the first row. */
  --offer-top: calc(var(--masthead-height) + var(--bar-height) + var(--row-height));
}

/* Layout 1: the room lies between. Beside the tables it takes the height that's left, and may be
   3rem shorter than usual. */
.their-cards ~ :global(.room) { min-height: 20rem }

/* Above the tables, it leaves space for the bar and three rows, and for the masthead's two lines and
   the player's hand at their tallest. With the room's own 23rem, that makes the 64rem above. */
@media (34rem < width <= 62rem) {
  .their-cards ~ :global(.room) {
    --masthead-and-hand: 20.4rem;
    --around-room: calc(var(--bar-height) + 3 * var(--row-height) + var(--masthead-and-hand));
  }
}

/* Layout 2: the room lies below, at its usual size. There's a line here for each row of the table. */
@media
  (width <= 34rem),
  (width < 65rem) and (height < 64rem),
  (width < 80rem) and (height < 55rem),
  (height < 45rem) {
  .their-cards ~ :global(.room) { flex: 1 0 auto; order: 1; min-height: 23rem; margin-bottom: 0.6rem }

  /* Here main has no box, so it's the page that puts the room after the hand, and the tables last. */
  @media (max-width: 62rem) {
    :global(.page):has(.their-cards) { display: flex; flex-direction: column }
    :global(main):has(> .their-cards) + :global(aside) { order: 1 }
  }
}
