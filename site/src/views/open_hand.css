.open-hand { display: grid; grid-template-columns: repeat(8, minmax(0, var(--card-width))); gap: min(0.5rem, 0.6vw); margin: 0; padding: 0; list-style: none }
li { position: relative; margin: 0 }
.mark { position: absolute; left: 50%; top: 100%; translate: -50% 2px; padding: 0 0.3em; border-radius: 1em; font-size: 0.75rem; line-height: 1.1; white-space: nowrap }

.chosen :global(.tagged) { border-radius: 8% / 5.7%; box-shadow: 0 0 0 2px var(--brass), 0 0 12px 2px #fff3cf99 }
.chosen .mark { background: var(--paper); color: var(--lead) }
.barred :global(.tagged) { filter: brightness(0.65) }
.barred .mark { font-size: 1.1rem; line-height: 0.7 }

@media (forced-colors: active) {
  .chosen :global(.tagged) { outline: 2px solid CanvasText; outline-offset: 1px }
}
