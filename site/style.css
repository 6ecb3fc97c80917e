@import "stet/look";

@palette { color: #d9a441; gray: warm }

/* Each view's own styles are in the sheet beside its file. These are the ones that they share. */
:root {
  --font-heading: "Iowan Old Style", "Palatino Linotype", Palatino, Georgia, "Liberation Serif", serif;
  --amber: #f4b24e;
  --jade: #62cfae;
  --silent: #ff8577;
  --gold: #d8b56a;
  --lacquer: #8c2218;
  --ink: #150e0b;
  --panel: #1e1511;
  --rule: #3a2b22;
  --paper: #f3e7d3;
  --faded: #b9a58c;
}

html, body { background: var(--ink); color: var(--paper) }

main {
  display: grid;
  grid-template-columns: minmax(0, 1fr);
  gap: 0.6rem;
  max-width: 76rem;
  margin-inline: auto;
  padding: 0 clamp(0.5rem, 2vw, 1.5rem) 2rem;
}

/* Whatever belongs to a ringer is drawn in their color. */
.by-amber { --voice: var(--amber); --robe: #b9701f; --robe-shade: #8a4e14 }
.by-jade { --voice: var(--jade); --robe: #2c8069; --robe-shade: #1d5b4b }

.gilded { border: 1px solid var(--gold); background: var(--lacquer); color: var(--paper) }
.gilded:hover { filter: brightness(1.2) }

dialog { border-color: var(--rule); background: var(--panel); color: var(--paper) }
dialog.confirm { overflow-wrap: anywhere }
dialog header { display: flex; align-items: center; justify-content: space-between }
dialog h2 { color: var(--gold); font: 500 1.5rem var(--font-heading) }
