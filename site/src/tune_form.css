.writing {
  --padding: 1.25rem;
  width: 36rem;
  max-width: calc(100vw - 1rem);
  padding: var(--padding) var(--padding) 0;
  scroll-padding-bottom: 9rem;
}

form { display: grid; grid-template-columns: minmax(0, 1fr); gap: 0.75rem }

/* It stays in sight, along with whatever it has to say, where the fields don't all fit. */
footer {
  position: sticky;
  bottom: 0;
  display: flex;
  flex-wrap: wrap;
  justify-content: start;
  gap: 0.5rem;
  margin: 0;
  padding-block: 0.75rem var(--padding);
  background: var(--panel);
}

footer p { flex-basis: 100%; max-height: 30vh; margin: 0; overflow: auto; overflow-wrap: anywhere }
footer [role=status] { display: flex; align-items: center; gap: 0.5rem; overflow: visible }
