.sunlight, .sunbeams { position: absolute; inset: 0; width: 100%; height: 100%; pointer-events: none }

.table-shadow { fill: #0008 }
.table-edge { fill: #24130d }
.table-top { fill: #40261a; stroke: #a87d43; stroke-width: 0.6 }

.rose { transition: rotate 1.2s ease-in-out; animation: dawn 1.2s ease-out }
.pane { transition: opacity 1.1s }
.pane.tint-shade { opacity: 0.5 }
.pane path { fill: var(--tint); stroke: #170e14; stroke-opacity: 0.75; stroke-width: 0.55; stroke-linejoin: round; transition: fill 1.1s }

/* The polished table gives back more of the light than the floor does. */
.pane .field { fill-opacity: 0.5; stroke-width: 1.2 }
.pane .petal { fill-opacity: 0.85 }
.pane :is(.jewel, .heart) { fill: var(--tint-pale); fill-opacity: 0.7 }
.pane .border { fill-opacity: 0.24; stroke-width: 1.6 }
.pane .bead { fill-opacity: 0.55 }
.pane .lancet { fill-opacity: 0.42 }
.pane .lozenge { fill: var(--tint-pale); fill-opacity: 0.42 }

.sunbeams {
  background:
    linear-gradient(calc(90deg - var(--hour) * 11deg), #0000 14%, #fff0c81c 22%, #0000 30% 38%, #fff0c820 47%, #0000 58% 66%, #fff0c814 72%, #0000 80%),
    radial-gradient(closest-side, rgb(255 170 80 / calc(var(--hour) * 0.05)), #0000),
    radial-gradient(farthest-corner, #0000 calc(60% - var(--hour) * 10%), rgb(14 8 20 / calc(0.2 + var(--hour) * 0.2)));
}

i { position: absolute; width: 3px; height: 3px; border-radius: 50%; background: #fff6dc; box-shadow: 0 0 5px #fff6dc; opacity: 0; animation: float 11s linear infinite }

@keyframes dawn { from { opacity: 0 } }
@keyframes float { 50% { opacity: 0.6 } to { translate: 50px 35px } }
