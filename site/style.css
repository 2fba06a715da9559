@import "stet/look";

@palette { color: #e9c27a; gray: warm }

/* The room is always dim, so that the light shows. Each view has its own sheet beside it. */
:root {
  color-scheme: dark;
  --font-sans: "Iowan Old Style", "Palatino Linotype", Palatino, Georgia, "Liberation Serif", serif;
  --font-heading: var(--font-sans);
  --font-size: 1rem;
  --room: #15101b;
  --wall: #211a29;
  --rule: #3a3043;
  --brass: #e9c27a;
  --paper: #faf2df;
  --lead: #1a1420;
  font-variant-numeric: lining-nums;
}

body { background: var(--room); color: var(--paper) }
dialog { border-color: var(--rule); background: var(--wall); color: var(--paper) }

/* Everything is sized in rems, so the whole page grows to suit a large screen. */
@media (min-width: 100rem) and (min-height: 56rem) {
  :root { font-size: 118% }
}

/* These set the color of whatever is drawn inside them. */
.tint-red { --tint: #ee4560; --tint-pale: #ff9fa9; --tint-deep: #a8152f }
.tint-gold { --tint: #f7bb35; --tint-pale: #ffe08f; --tint-deep: #8a5c00 }
.tint-green { --tint: #2fc287; --tint-pale: #97ebc1; --tint-deep: #0b6b45 }
.tint-blue { --tint: #548ff7; --tint-pale: #a9c8ff; --tint-deep: #1c48ad }
.tint-shade { --tint: #8b8496; --tint-pale: #d3cddb; --tint-deep: #453f50 }

.gain { color: #97ebc1 }
.loss { color: #ff9fa9 }

@media (prefers-reduced-motion: reduce) {
  *, *::before, *::after { animation: none !important; transition: none !important }
}

/* A pill is a small brass button, or a label that looks like one. */
.pill { padding: 0.2rem 0.7rem; border: 1px solid var(--brass); border-radius: 0.9rem; background: var(--lead); color: var(--brass); font-size: 0.9rem; line-height: 1.3 }
button.pill { display: flex; align-items: center; gap: 0.3rem }
button.pill:hover, .pill.filled { background: var(--brass); color: var(--lead) }

/* A panel lies on the card table while no cards do. */
.panel {
  display: grid;
  justify-items: center;
  gap: 0.55rem;
  padding: 0.9rem 1.1rem;
  border: 1px solid #e9c27a55;
  border-radius: 1rem;
  background: #1a1420ee;
  box-shadow: 0 10px 40px #000a;
  text-align: center;
}

.panel h2 { margin: 0; font-size: 1.15rem; line-height: 1.2 }

@container (max-width: 42rem) or (max-height: 22.5rem) {
  .panel { gap: 0.35rem; padding: 0.6rem 0.7rem }
  .panel h2 { font-size: 1.05rem }
}

/* The tables beside the room are set tightly, so that they all fit on a laptop's screen. */
.sheet { container-type: inline-size; min-width: 0; padding: 0.55rem 0.6rem; border: 1px solid var(--rule); border-radius: 1rem; background: var(--wall) }
.sheet h2 { display: flex; justify-content: space-between; align-items: baseline; margin: 0 0.25rem 0.15rem; color: var(--brass); font-size: 1.05rem; font-weight: 400; font-style: italic; line-height: 1.3 }
.sheet h2 small { color: var(--muted-foreground); font-size: 0.8rem }
.sheet > div { border: 0; background: none; box-shadow: none }
.sheet table { width: 100%; table-layout: fixed; font-size: min(0.88rem, 3.85cqw); line-height: 1.35 }
.sheet :is(th, td) { height: auto; padding: clamp(0.1rem, 1.5vh - 0.52rem, 0.45rem) 0.2rem; border: 0; background: none; box-shadow: none }
.sheet th { font-size: 0.93em }
.schedule th:first-child { width: 3.6em }
.sheet tr { --row-background: transparent; height: auto; background: none }
.sheet tr:has(.now) { border-radius: 0.4rem; background: #ffffff12; box-shadow: inset 0 0 0 1px #e9c27a66 }

/* Forced colors remove shadows and backgrounds, so a mark that's drawn with one needs an outline there. */
@media (forced-colors: active) {
  .sheet tr:has(.now) { outline: 2px solid CanvasText; outline-offset: -1px }
}
