.save-notices { outline: none }
.notice { display: flex; justify-content: space-between; align-items: center; gap: 0.5rem; margin-bottom: 0.3rem; padding: 0.2rem 0.3rem 0.2rem 0.6rem; border: 1px solid var(--brass); border-radius: 0.7rem; background: var(--wall); font-size: 0.875rem; line-height: 1.15 }
p { margin: 0 }
.notice :global(button) { flex: none }
