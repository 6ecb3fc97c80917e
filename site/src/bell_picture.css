.paints { position: absolute; width: 0; height: 0 }

.bell {
  display: block;
  width: 100%;
  height: auto;
  overflow: visible;
  transition: transform 0.45s ease-in-out;
}

.bell.turned { transform: scaleX(-1) }

.metal { fill: url(#bronze); stroke: #1d1a10; stroke-width: 0.8 }
.hook { stroke: #a98a4a; stroke-width: 3.5; stroke-linecap: round }
.engraving { fill: none; stroke: #2b2a18; stroke-width: 0.9; opacity: 0.7 }
.stud { fill: #e0c27c; stroke: #3a3218; stroke-width: 0.9 }

.glow { pointer-events: none }
.glow path { fill: var(--voice); fill-opacity: 0.55; filter: drop-shadow(0 0 9px var(--voice)) }
.glow circle { fill: none; stroke: var(--voice); stroke-width: 1.5 }

/* The spots change color halfway through a turn, while the bell is seen edge on. */
.spot { stroke: #1d1a10; stroke-width: 1.4; transition: fill 0s 0.22s }
.center, .turned .edge { fill: var(--amber) }
.edge, .turned .center { fill: var(--jade) }

@media (prefers-reduced-motion: reduce) {
  .bell, .spot { transition: none }
  .glow circle { display: none }
}
