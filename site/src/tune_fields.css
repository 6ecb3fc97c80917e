textarea { max-height: 25vh; font-family: var(--font-mono, monospace) }

#notation, #speeds { margin: -0.3rem 0 0; color: var(--faded); font-size: 0.85rem }
code { display: inline-block; color: var(--paper) }

.settings { display: grid; grid-template-columns: minmax(0, 2fr) repeat(2, minmax(0, 3fr)); align-items: end; gap: 0.5rem }
