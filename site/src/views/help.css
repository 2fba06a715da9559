.help { width: min(38rem, 100vw - 2rem); max-width: none }
h2 { outline: none; text-align: center }
.example { display: flex; justify-content: center; gap: 1.2rem; margin: 1rem 0 }
figure { width: 5rem; margin: 0; text-align: center }
figcaption { margin-top: 0.3rem }
ul { display: grid; gap: 0.6rem; padding: 0; list-style: none; line-height: 1.35 }
li { margin: 0 }
b { color: var(--brass) }
