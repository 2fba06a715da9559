.room { container-type: size; position: relative; min-height: 23rem; overflow: hidden; border: 1px solid var(--rule); border-radius: 1rem; background: #18111e; outline: none }

/* Each seat is a direction from the middle of the table. */
.seat-0 { --x: 0; --y: 1; --tilt: -2deg }
.seat-1 { --x: -1; --y: 0; --tilt: -6deg }
.seat-2 { --x: 0; --y: -1; --tilt: 3deg }
.seat-3 { --x: 1; --y: 0; --tilt: 5deg }

.player {
  position: absolute;
  left: calc(50% + var(--x) * min(39%, 50% - 2.7rem));
  top: calc(50% + var(--y) * min(41%, 50% - 2.2rem));
  translate: -50% -50%;
  display: flex;
  align-items: center;
  gap: 0.3rem;
  width: max-content;
}

.player:is(.seat-1, .seat-3) { flex-direction: column }

.portrait { width: clamp(3.2rem, 15cqmin, 6rem); aspect-ratio: 1; overflow: hidden; border: 2px solid var(--brass); border-radius: 50%; background: radial-gradient(#fff6, #fff0 70%) var(--tint); box-shadow: 0 3px 12px #000a; transition: background-color 1.1s, box-shadow 0.3s }
:is(.seat-1, .seat-3) .portrait { width: clamp(3.2rem, 18cqmin, 7rem) }
.portrait :global(svg) { display: block; width: 100% }
.active .portrait { box-shadow: 0 0 0 3px var(--paper), 0 0 26px 8px #fff3cf99 }

.plaque { display: grid; justify-items: center; padding: 0.25rem 0.55rem; border: 1px solid #ffffff1c; border-radius: 0.6rem; background: #15101bdd; font-size: 0.85rem; line-height: 1.2 }
h2 { margin: 0; font-size: 1.05rem; line-height: 1.15 }
.plaque :global(.tally) { font-size: 0.95rem; animation: count 0.6s }

.center { position: absolute; left: 50%; top: 50%; translate: -50% -50%; width: max-content; max-width: 96% }

ol { position: absolute; inset: 0; margin: 0; padding: 0; list-style: none; pointer-events: none }

li {
  position: absolute;
  left: calc(50% + var(--x) * 16%);
  top: calc(50% + var(--y) * 15%);
  translate: -50% -50%;
  width: min(19cqh, 14cqw);
  border-radius: 8% / 5.7%;
  rotate: var(--tilt);
}

.played li { animation: arrive 0.35s ease-out; transition: box-shadow 0.3s }
.best { box-shadow: 0 0 0 3px #fff, 0 0 24px 8px #fff3cfcc }
.off-color { scale: 0.85; filter: brightness(0.72) }
.led { position: absolute; left: -0.6rem; top: -0.5rem; padding: 0 0.4rem; border: 1px solid var(--brass); border-radius: 1rem; background: var(--lead); font-size: 0.75rem }
.gathered { opacity: 0; animation: leave 0.7s ease-in }

/* In a narrow room, a panel would cover the players at the sides, so they move up out of its way. */
@container (max-width: 42rem) {
  .player:is(.seat-1, .seat-3):has(~ .center:not(:empty)) { top: 0.4rem; translate: -50% 0 }
  .player:is(.seat-1, .seat-3):has(~ .center:not(:empty)) .plaque { display: none }
  li { width: min(19cqh, 15cqw); left: calc(50% + var(--x) * 16.5%) }
  .plaque { padding-inline: 0.35rem }
  .plaque :global(.tally) { font-size: 0.85rem }
}

/* A tally that has gone over is longer, and would push a side player's plaque out of the room. */
@container (max-width: 32rem) {
  .plaque :global(.tally.loss) { font-size: 0.75rem; letter-spacing: -0.01em }
}

@keyframes count { 40% { scale: 1.25 } }
@keyframes arrive { from { transform: translate(calc(var(--x) * 20cqw), calc(var(--y) * 28cqh)); opacity: 0 } }
@keyframes leave {
  from, 60% { opacity: 1 }
  to { translate: calc(var(--x) * 39%) calc(var(--y) * 41%); scale: 0.2 }
}

/* The table keeps its own colors, so a ring has both of the theme's, and one of them stands out. */
@media (forced-colors: active) {
  .best::before { content: ""; position: absolute; inset: -3px; border: 3px solid Canvas; border-radius: inherit; outline: 3px solid CanvasText }
  .active .portrait { border-color: Canvas; outline: 4px solid CanvasText }
}
