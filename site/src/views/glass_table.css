.shows { display: flex; align-items: center; gap: 0.28em; padding: 0 0.33em; border-radius: 0.3rem; color: var(--muted-foreground) }
.changed { background: color-mix(in srgb, var(--tint) 24%, transparent); color: var(--tint-pale); font-weight: 700 }
