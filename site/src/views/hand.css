.hand {
  container: hand / inline-size;
  position: relative;
  isolation: isolate;
  padding: 0 0.5rem 0.5rem;
}

/* The player's own light spills over their cards. */
.hand::before {
  content: "";
  position: absolute;
  inset: 0;
  z-index: -1;
  background-color: var(--tint);
  mask: radial-gradient(50% 95% at 50% 100%, #0007, #0000);
  transition: background-color 1.1s;
}

.messages { display: grid; place-items: center; max-width: 36rem; min-height: 2.6rem; margin: 0 auto 0.6rem; outline: none; font-size: 1.15rem; text-align: center }
.messages p { grid-area: 1 / 1; margin: 0; line-height: 1.15 }
.your-turn .prompt { color: var(--brass); font-weight: 700 }

/* A refusal takes the prompt's place, so that no card is covered or moved. */
.refusal { padding: 0.1rem 0.7rem; border-radius: 0.7rem; background: var(--brass); color: var(--lead); font-size: 0.95em; text-wrap: balance; animation: nudge 0.3s }
.prompt:has(+ .refusal) { opacity: 0 }

/* Hurry keeps one place whatever the prompt says, and nothing else is ever pressed there. */
.hurry { grid-area: 1 / 1; justify-self: end; width: auto; cursor: pointer }
.prompt:has(~ .hurry) { margin-inline: 5.6rem }

ul {
  --card-width: clamp(4.2rem, min(11.5vh, 18cqw), 7.5rem);
  display: flex;
  justify-content: center;
  gap: 1cqw;
  min-height: calc(var(--card-width) * 1.4 + 1.6rem);
  margin: 0;
  padding: 0;
  list-style: none;
  outline: none;
}

li { container: card / inline-size; flex: 0 1 var(--card-width); min-width: 0; animation: deal 0.5s ease-out }
button { display: block; width: 100%; padding: 0; border-radius: 8% / 5.7%; opacity: 1; cursor: default; transition: translate 0.2s }
button :global(.face) { transition: filter 0.2s }
button[aria-disabled="false"] { translate: 0 -0.3rem; cursor: pointer }
button[aria-disabled="false"]:is(:hover, :focus-visible) { translate: 0 -0.7rem }
.your-turn button[aria-disabled="true"] :global(.face) { filter: brightness(0.5) }

.forecast { display: flex; justify-content: center; align-items: center; gap: 0.15rem; height: 1.3rem; margin: 0.3rem 0 0; border-radius: 1rem; background: #15101bcc; font-size: 0.9rem }
.forecast:empty { visibility: hidden }
.forecast span { margin-right: 0.1rem; color: var(--muted-foreground); font-size: 0.8rem; font-style: italic }

@keyframes nudge { from { scale: 0.94 } }
@keyframes deal { from { translate: 0 -2rem; opacity: 0 } }

@container hand (max-width: 40rem) {
  .messages { font-size: 1rem }
  .prompt:has(~ .hurry) { margin-left: 0 }
  .forecast { gap: 1px; font-size: 0.75rem }
  .forecast span { display: none }
}

/* A small card's marks hang from it in a frame. */
@container card (max-width: 4rem) {
  .forecast { gap: 0; height: 1.15rem; margin: 0.15rem 1px 0; border: 1px solid #faf2df88; border-radius: 0.2rem 0.2rem 0.5rem 0.5rem; font-size: min(0.75rem, 28cqw) }
}
