p {
  position: sticky;
  left: 0;
  width: fit-content;
  max-width: calc(100vw - 3.5rem);
  margin: 0.5rem 0 0.7rem calc(-1 * var(--gutter));
  color: var(--faded);
  font-size: 0.75rem;
}

.walks {
  --labels: calc(var(--gutter) + 1rem);
  display: grid;
  grid-template: max(2rem + var(--steps) * 0.25rem, var(--steps) * 0.47rem) / var(--labels) minmax(0, 1fr);
  margin-left: calc(-1 * var(--labels));
}

/* They stay in sight while the score scrolls, each level with its row. */
.bells {
  position: sticky;
  left: -1rem;
  z-index: 1;
  display: grid;
  align-content: space-between;
  margin: -0.55rem 0;
  padding: 0.15rem 0.25rem 0.15rem 0;
  background: var(--panel);
  color: var(--faded);
  font-size: 0.68rem;
  line-height: 0.8rem;
  list-style: none;
  text-align: right;
  white-space: nowrap;
}

.bells li { margin: 0 }
.chart { position: relative; left: var(--indent) }

svg { display: block; width: 100%; height: 100%; overflow: visible }
line, .walk { vector-effect: non-scaling-stroke }
line { stroke: var(--rule) }
.walk { fill: none; stroke: var(--voice); stroke-width: 2; stroke-linejoin: round; opacity: 0.75 }

.mark {
  position: absolute;
  left: calc(var(--tick) * var(--tick-width));
  top: calc(100% * var(--step) / var(--steps));
  width: 0.55rem;
  aspect-ratio: 1;
  translate: -50% -50%;
  border-radius: 50%;
  background: var(--voice);
}

.mark.missed {
  --stroke: transparent 43%, var(--voice) 0 57%, transparent 0;
  width: 1rem;
  border: 1px dashed var(--silent);
  padding: 2px;
  background:
    linear-gradient(45deg, var(--stroke)) content-box,
    linear-gradient(-45deg, var(--stroke)) content-box,
    var(--panel);
}
