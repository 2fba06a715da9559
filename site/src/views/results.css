.result { animation: appear 0.9s }
.result h2 { font-size: 1.35rem }
.tried h2 { font-size: min(1.35rem, 5.4cqw) }
ul { display: flex; gap: 0.6rem; margin: 0.2rem 0; padding: 0; list-style: none }
li { display: grid; justify-items: center; width: min(4.2rem, 19cqw); color: var(--muted-foreground); line-height: 1.2 }
b { font-size: 1.4rem }
footer { display: flex; gap: 0.4rem }
footer button { padding-inline: min(1rem, 2.5cqw); font-size: min(1rem, 4.8cqw) }
.medallion { display: grid; width: 3.4rem; margin-bottom: 0.2rem; overflow: hidden; border: 2px solid var(--rule); border-radius: 50%; background: #6c6478 }
.lit { color: var(--brass) }
.lit .medallion { border-color: var(--paper); background: var(--brass); box-shadow: 0 0 18px #e9c27a99 }

/* The last cards leave the table first. */
@keyframes appear { from, 55% { opacity: 0; scale: 0.94 } }

@media (forced-colors: active) {
  .lit .medallion { outline: 2px solid CanvasText; outline-offset: 1px }
}
