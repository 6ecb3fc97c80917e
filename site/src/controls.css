.controls { display: flex; flex-wrap: wrap; align-items: center; gap: 0.25rem }
.play { min-width: 8rem }
.tools { display: flex; margin-left: auto }
p { flex: 1; margin: 0; color: var(--faded); font-size: 0.85rem; text-align: center }
