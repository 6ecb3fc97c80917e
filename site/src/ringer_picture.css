svg { display: block; width: 100%; overflow: visible; stroke-linecap: round }

.shadow { fill: #000; opacity: 0.35 }
.robe { fill: var(--robe) }
.sleeve { fill: var(--robe-shade) }
.skin { fill: #e9c39b }
.hair { fill: #17110f; stroke: #6b5544; stroke-width: 0.5 }
.head { fill: var(--voice); stroke: var(--ink); stroke-width: 0.8 }

.trim, .sash, .features { fill: none }
.trim { stroke: var(--voice); stroke-width: 2.4 }
.sash { stroke: #6d1912; stroke-width: 3.2 }
.features { stroke: #4a2f1f; stroke-width: 0.9 }
.pin { stroke: var(--voice); stroke-width: 1.3 }
.pole { stroke: #b98a5a; stroke-width: 2.2 }
