.tunes {
  --padding: 1.25rem;
  width: 54rem;
  max-width: calc(100vw - 1rem);
  padding-block: var(--padding);
  scroll-padding-bottom: 6.5rem;
}

ol {
  display: grid;
  grid-template-columns: repeat(auto-fill, minmax(min(11rem, 45%), 1fr));
  gap: 0.6rem;
  margin: 1rem 0 0;
  padding: 0;
  list-style: none;
}

li { margin: 0 }

li a {
  display: grid;
  align-content: start;
  height: 100%;
  padding: 0.7rem 0.8rem;
  border: 1px solid var(--rule);
  border-radius: 0.6rem;
  background: var(--ink);
  color: var(--faded);
  text-decoration: none;
}

li a:hover { background: var(--rule) }
li a[aria-current] { border-color: var(--gold) }
li a.solved { color: var(--amber) }

svg { width: 100%; height: 2.4rem; margin-bottom: 0.4rem; fill: currentColor; opacity: 0.55 }
.solved svg { opacity: 1 }
b { color: var(--paper); font: 500 1.05rem/1.2 var(--font-heading) }
small { color: inherit }

h3 { margin: 0.4rem 0 0; color: var(--gold); font: 500 1.2rem var(--font-heading) }
.airs b, .own b { overflow-wrap: anywhere }

.own { grid-template-columns: repeat(auto-fill, minmax(min(20rem, 100%), 1fr)); margin-bottom: 1rem }
.own li { display: grid; grid-template-columns: minmax(0, 1fr) auto; align-items: center; gap: 0.25rem }

/* It stays in sight where the tunes don't all fit, and the airs come after it. */
footer {
  position: sticky;
  bottom: calc(-1 * var(--padding));
  display: flex;
  flex-wrap: wrap;
  align-items: center;
  gap: 0.5rem;
  margin-top: 0.4rem;
  padding-block: 0.6rem;
  background: var(--panel);
}

footer p { flex: 1; margin: 0; color: var(--faded) }

@media (width < 40rem) {
  footer p { flex-basis: 100%; font-size: 0.85rem }
  footer :global(button) { flex: 1; padding-inline: 0.5rem }
}
