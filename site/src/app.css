.page { display: grid; grid-template: auto 1fr / minmax(0, 1fr) 24.5rem; gap: 0 1rem; max-width: 110rem; min-height: 100dvh; margin: auto; padding: 0 1rem; background: none; color: inherit }

header { grid-column: 1 / -1; display: flex; flex-wrap: wrap; align-items: center; gap: 0 1rem; min-height: 3.2rem }
h1 { display: flex; align-items: center; gap: 0.5rem; margin: 0; font-size: 1.45rem; font-weight: 400; font-style: italic; letter-spacing: 0 }
h1 img { width: 1.7rem }
.clock { margin: 0; color: var(--brass) }

main { display: grid; grid-template: 1fr auto / minmax(0, 1fr); height: calc(100dvh - 3.2rem); min-height: min-content }
aside { display: grid; align-content: start; gap: 0.6rem; padding-bottom: 0.6rem }
