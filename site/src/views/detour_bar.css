/* The real room has nothing to press up here, so a double tap on the way back can't make a move. */
.detour-bar { position: sticky; top: 0; z-index: 2; display: flex; flex-wrap: wrap; align-items: center; gap: 0 0.4rem; margin-bottom: 0.25rem; padding: 0.1rem 0.1rem 0.1rem 0.5rem; border: 1px solid var(--brass); border-radius: 0.7rem; background: var(--wall); font-size: min(1rem, 3.9vw); line-height: 1.15 }
.detour-bar > :global(p) { flex: 1; margin: 0; outline: none; color: var(--brass); font-weight: 700 }
button { min-height: 1.7rem; height: auto; padding: 0 0.5em; font-size: 0.95em }
