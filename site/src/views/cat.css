.on-floor { position: absolute; right: 1.5%; bottom: 2%; display: grid; justify-items: center; gap: 0.15rem; width: auto; padding: 0; background: none; opacity: 1; transition: scale 0.2s, filter 0.3s }
.on-floor :global(svg) { width: clamp(3.2rem, min(21cqh, 14cqw), 9rem); height: auto }
.on-floor span { padding: 0.1rem 0.6rem; border-radius: 1rem }
.on-floor:enabled:hover { scale: 1.06 }
.on-floor:disabled { filter: brightness(0.6) }
.going-up span { max-width: 25cqw; border-radius: 0.7rem; font-size: min(0.9rem, 4cqw); line-height: 1.15; text-align: center; text-wrap: balance }

@container (max-width: 22rem) {
  .on-floor span { padding-inline: 0.3rem; font-size: 4cqw }
}

.napping { position: absolute; width: clamp(4rem, 15cqw, 11rem); translate: -50% -50%; transition: left 1.2s ease-in-out, top 1.2s ease-in-out; animation: settle 1s }
.over-0 { left: 27%; top: 89% }
.over-1 { left: 15%; top: 23% }
.over-2 { left: 73%; top: 13% }
.over-3 { left: 85%; top: 78% }

/* The offer is set tightly, so that it all fits a phone. */
.offer { --edge: 1rem; width: min(24.5rem, 100vw - 2 * var(--edge)); max-width: none; margin: auto var(--edge) 0.5rem auto; padding: 0.7rem }
.offer h2 { margin: 0 }
.offer p { margin: 0.2rem 0 0.4rem; font-size: 0.9rem; line-height: 1.2 }
.offer footer { margin: 0 }
.offer::backdrop { background: #0003 }

/* Where the tables are beside the room, it lies over the room, and leaves the schedule to be read. */
@media (width > 62rem) {
  .offer { margin: clamp(0.5rem, 100dvh - 31rem, var(--offer-top, 6rem)) calc(max(var(--edge), 50vw - 54rem) + 26rem) auto auto }
}

@media (max-width: 26rem) {
  .offer { --edge: 0.5rem }
}

/* The second half of a double tap on the cat must not buy a pane. */
@keyframes arm { from, to { pointer-events: none } }

.panes { display: grid; grid-template-columns: 1fr 1fr; gap: 0.4rem; margin: 0.6rem 0; animation: arm 0.4s }
.panes button { display: grid; place-content: start; gap: 0; height: auto; padding: 0.4rem 0.6rem; border: 1px solid var(--tint); border-radius: 0.7rem; background: color-mix(in srgb, var(--tint) 16%, transparent); text-align: left; white-space: normal }
.panes button:enabled:hover { background: color-mix(in srgb, var(--tint) 32%, transparent) }
.panes b { font-size: 1.05rem; line-height: 1.25 }
.panes small { color: var(--paper); font-size: 0.9rem; line-height: 1.25 }

@keyframes settle { from { scale: 1.6; opacity: 0 } }
