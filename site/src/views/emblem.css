.emblem { display: inline-block; flex: none; width: 1em; height: 1em; vertical-align: -0.14em; fill: var(--tint) }
.light-name { color: var(--tint-pale); white-space: nowrap }

/* A pane is shown as an arched window, which can't be taken for a suit's emblem. */
.light-name::before { content: ""; display: inline-block; width: 0.6em; height: 0.8em; margin-right: 0.3em; border-radius: 0.4em 0.4em 0 0; background: var(--tint); vertical-align: -0.05em }

@media (forced-colors: active) {
  .light-name::before { forced-color-adjust: none }
}
