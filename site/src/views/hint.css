.hint { position: absolute; left: 1.5%; bottom: 2%; max-width: 28% }
p, button { display: flex; align-items: center; gap: 0.3rem; margin: 0; padding: 0.2rem 0.7rem; border: 1px solid var(--brass); border-radius: 0.9rem; background: var(--lead); color: var(--brass); font-size: 0.9rem; line-height: 1.3 }
p, button:hover { background: var(--brass); color: var(--lead) }

@container (max-width: 28rem) {
  p { padding-inline: 0.45rem; font-size: 0.8rem; line-height: 1.2 }
}
