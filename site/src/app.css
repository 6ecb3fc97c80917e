header {
  display: flex;
  align-items: center;
  gap: 0.25rem;
  max-width: 76rem;
  margin-inline: auto;
  padding: 0.5rem clamp(0.75rem, 2vw, 1.5rem);
}

h1 {
  margin-right: auto;
  color: var(--gold);
  font: 500 clamp(1.1rem, 4vw, 1.4rem) var(--font-heading);
  letter-spacing: 0.02em;
}
