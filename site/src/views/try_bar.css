label { display: flex; align-items: center; gap: 0.4rem; min-height: 1.5rem; margin: 0 0.4rem 0 0; font-size: 0.95em }

.their-cards { --card-width: 2.6rem; display: flex; flex-wrap: wrap; justify-content: center; gap: 0.1rem 0.8rem; margin-bottom: 0.2rem; font-size: 0.9rem }
.rival { flex: 1 1 17.5rem; min-width: 0; max-width: 22rem }
h2 { margin: 0 0 1px; font-size: inherit; line-height: 1.15 }
h2 :global(.light-name) { margin-left: 0.3rem; font-weight: 400 }

/* A hand keeps its height when it runs out, so that the room stays still. */
.rival :global(.open-hand) { gap: 2px; min-height: 4.8rem }

/* From a laptop's width up, the three hands share one row, which leaves space for the room. */
@media (min-width: 80rem) {
  .their-cards { flex-wrap: nowrap }
}

@media (max-width: 34rem) {
  label { order: 1; flex: 100% }
}
