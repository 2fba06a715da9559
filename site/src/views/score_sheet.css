b { color: var(--brass); font-size: 1.1rem }
small { color: var(--muted-foreground); font-size: 0.75rem }
