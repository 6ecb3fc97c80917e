.hall {
  container-type: inline-size;
  position: relative;
  padding-block: 1rem 0.6rem;
  overflow: clip;
  border: 1px solid var(--rule);
  border-radius: 0.9rem;
  background: radial-gradient(ellipse 55% 80% at 50% 45%, transparent, #1a110d) #4a2c1a;
  transition: background-color 1.2s, border-color 1.2s;
}

/* The lamps come up when the tune is whole. */
.hall.solved { background-color: #7a4c1f; border-color: #8a6a34 }

hgroup { position: absolute; top: 1rem; left: 1.4rem; max-width: 11rem }
h2 { font: 500 1.55rem/1.1 var(--font-heading) }

/* A player's title may be long, and have nowhere to break. It has to stay clear of the widest rack. */
hgroup.own { overflow-wrap: anywhere }
@media (width >= 62rem) {
  hgroup.own { max-width: 8.8rem }
  .own h2 { font-size: 1.25rem }
}

hgroup p, .tally { margin: 0; color: var(--faded); font-size: 0.85rem }

.onward { position: absolute; top: 45%; right: 1.4rem }

.tally { position: absolute; top: 1rem; right: 1.4rem; text-align: right }
.tally b { display: block; color: var(--silent); font: 500 1.55rem/1.1 var(--font-heading) }
.solved .tally b { color: var(--gold) }

.caption { margin: 1rem 0 0; font-size: 0.95rem; padding-inline: 1rem; text-align: center; text-wrap: balance }

@media (width < 62rem) {
  hgroup { position: static; max-width: none; min-height: 2.8rem; padding-inline: 0.9rem 8.5rem }
  h2, .tally b { font-size: 1.2rem }
  .tally { right: 0.9rem }

  /* The caption keeps its height, so that the score stays put, and makes way for the next tune. */
  .caption { min-height: 3lh; margin-top: 0.6rem; font-size: 0.85rem; align-content: center }
  .solved .caption { padding-right: 9rem; text-align: left }
  .onward { inset: auto 0.9rem 1rem auto }
}
