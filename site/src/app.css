header {
  display: flex;
  align-items: center;
  gap: 0.25rem;
  padding-top: 0.6rem;
}

h1 {
  margin: 0 auto 0 0;
  color: var(--gold);
  font: 500 clamp(1rem, 4.6vw, 1.4rem) var(--font-heading);
  letter-spacing: 0.02em;
}

header button { padding-inline: 0.5rem }
small { color: var(--faded); font: inherit }

.alert { display: flex; align-items: center; gap: 0.5rem; padding-block: 0.3rem; padding-right: 0.3rem }
.alert p { flex: 1; margin: 0 }
