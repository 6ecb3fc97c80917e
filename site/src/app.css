header {
  display: flex;
  align-items: center;
  gap: 0.25rem;
  padding-top: 0.6rem;
}

h1 {
  margin-right: auto;
  color: var(--gold);
  font: 500 clamp(1.1rem, 4vw, 1.4rem) var(--font-heading);
  letter-spacing: 0.02em;
}
