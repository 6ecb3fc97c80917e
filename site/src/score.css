section {
  overflow: auto hidden;
  padding: 0.75rem 1rem;
  border: 1px solid var(--rule);
  border-radius: 0.9rem;
  background: var(--panel);
}

@media (prefers-reduced-motion: no-preference) {
  section { scroll-behavior: smooth }
}

.sheet {
  --tick-width: calc(100% / var(--ticks));
  /* The chart and the playhead are shifted by this, to line up with the notes' names. */
  --indent: 0.55rem;
  /* The chart's labels go here, and in the section's padding. */
  --gutter: 2.6rem;
  --least-tick: 0.85rem;
  position: relative;
  min-width: calc(var(--ticks) * var(--least-tick) * var(--spread, 1));
  margin-left: var(--gutter);
  /* A faint line marks each beat. */
  background: linear-gradient(90deg, #ffffff0d 1px, transparent 0) 0 0 / calc(2 * var(--tick-width));
}

/* The quickest note has to be as wide as its name. */
.sheet.quick { --least-tick: 1.06rem }
.sheet.sharp { --least-tick: 1.42rem }
.sheet.long { --spread: 1.25 }

.beats { position: relative; height: 1.2rem; color: var(--faded); font-size: 0.7rem; line-height: 1 }
.beats span { position: absolute; left: calc(var(--tick) * var(--tick-width) + 0.25rem) }

.notes { --note-height: 1.2rem; position: relative; height: calc(3rem + var(--rows) * 0.65rem) }

.note {
  position: absolute;
  left: calc(var(--tick) * var(--tick-width));
  top: calc((100% - var(--note-height)) * var(--row) / max(var(--rows) - 1, 1));
  width: calc(var(--length) * var(--tick-width) - 2px);
  min-width: max-content;
  height: var(--note-height);
  min-height: 0;
  padding: 0 0 0 clamp(0rem, (var(--length) * var(--tick-width) - 1.3rem) / 2, 0.3rem);
  border: 1px solid transparent;
  border-radius: 0.3rem;
  background: var(--voice);
  color: var(--ink);
  font-size: 0.72rem;
  font-weight: 700;
  line-height: 1;
  text-align: left;
  transition: background-color 0.3s;
}

.note.silent { border: 1px dashed var(--silent); background: var(--panel); color: var(--silent) }
.note.current { z-index: 1; box-shadow: 0 0 0 2px var(--paper), 0 0 14px var(--voice, var(--silent)) }

.playhead {
  position: absolute;
  inset-block: -0.4rem;
  left: calc(var(--time) * var(--tick-width) + var(--indent));
  border-left: 1px solid var(--paper);
  opacity: 0.6;
  pointer-events: none;
}
