.emblem { display: inline-block; flex: none; width: 1em; height: 1em; vertical-align: -0.14em; fill: var(--tint) }
