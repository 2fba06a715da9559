header { grid-column: 1 / -1; display: flex; flex-wrap: wrap; align-items: center; gap: 0 1rem; min-height: var(--masthead-height) }
h1 { display: flex; align-items: center; gap: 0.5rem; margin: 0; font-size: 1.45rem; font-weight: 400; font-style: italic; letter-spacing: 0 }
h1 img { width: 1.7rem }
.clock { margin: 0; color: var(--brass) }
nav { display: flex; gap: 0; margin-left: auto }

@media (max-width: 62rem) {
  header { gap: 0; padding-top: 0.4rem }
  h1 { flex-basis: 100%; font-size: 1.25rem }
  h1 img { width: 1.3rem }
}

/* A phone has room for just the icons, and keeps their words for screen readers. */
@media (max-width: 34rem) {
  nav span { position: absolute; width: 1px; height: 1px; overflow: hidden; clip-path: inset(50%) }
}

/* A short phone gives the title's line to a look or a try. */
@media (max-width: 34rem) and (max-height: 44rem) {
  .on-detour { min-height: 0; padding-top: 0 }
  .on-detour h1 { position: absolute; width: 1px; height: 1px; overflow: hidden; clip-path: inset(50%) }
}
