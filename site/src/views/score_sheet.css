b { color: var(--brass); font-size: 1.1rem }
small { color: var(--muted-foreground); font-size: 0.75rem }
button { min-height: 0; color: var(--brass); font-size: 0.95em; white-space: nowrap }
.scores :global(th:first-child) { width: 5.1em }

/* The table sets this column in pixels, and it has to grow with the type. */
.scores :global(th:last-child) { width: 5.4em !important }
