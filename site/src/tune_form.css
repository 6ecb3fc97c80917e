.writing { width: 36rem; max-width: calc(100vw - 1rem) }

form { display: grid; grid-template-columns: minmax(0, 1fr); gap: 0.75rem }
textarea { max-height: 30vh; font-family: var(--font-mono, monospace) }

#notation, #speeds { margin: -0.3rem 0 0; color: var(--faded); font-size: 0.85rem }
code { color: var(--paper) }

.settings { display: grid; grid-template-columns: repeat(3, minmax(0, 1fr)); align-items: end; gap: 0.5rem }

footer { display: flex; flex-wrap: wrap; justify-content: start; gap: 0.5rem; margin: 0 }
footer p { flex-basis: 100%; margin: 0; overflow-wrap: anywhere }
