.tunes { width: 54rem; max-width: calc(100vw - 1rem) }

ol {
  display: grid;
  grid-template-columns: repeat(auto-fill, minmax(min(11rem, 45%), 1fr));
  gap: 0.6rem;
  margin: 1rem 0 0;
  padding: 0;
  list-style: none;
}

li { margin: 0 }

li a {
  display: grid;
  align-content: start;
  height: 100%;
  padding: 0.7rem 0.8rem;
  border: 1px solid var(--rule);
  border-radius: 0.6rem;
  background: var(--ink);
  color: var(--faded);
  text-decoration: none;
}

li a:hover { background: var(--rule) }
li a[aria-current] { border-color: var(--gold) }
li a.solved { color: var(--amber) }

svg { width: 100%; height: 2.4rem; margin-bottom: 0.4rem; fill: currentColor; opacity: 0.55 }
.solved svg { opacity: 1 }
b { color: var(--paper); font: 500 1.05rem/1.2 var(--font-heading) }
small { color: inherit }

footer { display: flex; align-items: center; justify-content: space-between; margin-top: 1rem }
footer p { margin: 0; color: var(--faded) }
