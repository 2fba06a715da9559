.look { container: look / inline-size; flex: 1; display: flex; flex-direction: column; gap: 0.2rem; margin-bottom: 0.6rem }

/* The buttons stay where they are from step to step. */
header { display: flex; justify-content: space-between; align-items: center; gap: 0.2rem 1rem; padding: 0 0.3rem }
.step { min-height: 3.65em; outline: none; line-height: 1.15 }
h2 { margin: 0; font-size: 1.2em; line-height: 1.1 }
p { margin: 0 }
.bribed { color: var(--brass); font-weight: 700 }
.controls { display: flex; gap: 0.3rem }
.controls button[aria-disabled="true"] { opacity: 0.45; cursor: default }

.held-by {
  --card-width: clamp(2.6rem, (100dvh - 20.5rem) / 5.6, 7rem);
  flex: 1;
  display: grid;
  grid-template-columns: auto 7rem minmax(0, 1fr);
  align-items: center;
  gap: 0 0.6rem;
  padding: 0.3rem 0.6rem 1.05rem;
  border-radius: 0.7rem;
  background: linear-gradient(90deg, color-mix(in srgb, var(--tint) 26%, transparent), #0000 85%) var(--wall);
}

.winner :global(.chosen .mark) { background: var(--brass); box-shadow: 0 0 0 1px var(--lead), 0 0 0 2px var(--brass) }
.portrait { width: 3.6rem; overflow: hidden; border: 2px solid var(--brass); border-radius: 50%; background: var(--tint) }
.portrait :global(svg) { display: block; width: 100% }
.caption { display: grid; line-height: 1.2 }
h3 { margin: 0; font-size: 1.1em; line-height: inherit }
.legend { color: var(--muted-foreground); font-size: 0.8rem; line-height: 1.1; text-align: center }

@container look (max-width: 48rem) {
  header { flex-direction: column; align-items: stretch; padding: 0; font-size: 0.875rem }
  .controls button { flex: auto; min-height: 2rem; height: auto; padding: 0 0.4rem; font-size: inherit }
  .held-by { --card-width: clamp(2.6rem, (100dvh - 23rem) / 5.6, 7rem); grid-template-columns: 6.4rem minmax(0, 1fr) }
  .portrait { display: none }
}

/* A phone has each name above its cards, and is set tightly so that all 32 fit. */
@container look (max-width: 30rem) {
  .held-by { --card-width: clamp(2.6rem, (100dvh - 28rem) / 5.6, 5rem); display: block; padding: 0 0.3rem 1rem; font-size: 0.85rem }
  .caption { display: flex; align-items: baseline; gap: 0.5rem; margin-bottom: 1px }
  .caption :global(.tally) { margin-left: auto }
}

@media (forced-colors: active) {
  .winner :global(.chosen .mark) { outline: 2px solid CanvasText }
}
